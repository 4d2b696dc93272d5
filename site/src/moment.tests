// Any moment looks the same whether it's reached by playing, skipping or rewinding.
import test_tabs { BrowserTab, css, open_tab, wait }
import ./helpers { attributes, go_to, open_job }
import ./rules/crew
import ./rules/day { Day }
import ./rules/job { Job, WhatIf }
import ./rules/ledger { Seconds }

with test_tabs

// The keys N and P select these.
type Selection = first_doubtful | last_doubtful | nothing

// All that a moment's look may depend on, apart from the time.
data Setup { job: Job, what_if: WhatIf, selection: Selection, hides_risk: Bool = false }

fn set_up(setup: Setup, browser: Str) -> BrowserTab {
  tab = open_job(setup.job, what_if: setup.what_if, browser: browser)
  if setup.hides_risk { tab.click("Show risk") }
  match setup.selection {
    :first_doubtful => tab.press("n")
    :last_doubtful => tab.press("p")
    :nothing => {}
  }

  tab.type("Speed", "fast")
  tab
}

// Every text and control, and the parts of the drawings that move.
fn appearance(tab: BrowserTab) -> List<Text> {
  var seen = tab.screen().lines().map(line => copy line) + tab.texts(css("main, .reached"))
  seen.push(tab.value("Time of day"))
  var parts: List<Text> = [".selection", ".cause"]
  for tiler in 1..=tab.count(css(".tilers article")) {
    parts.push(".marker:nth-last-child({tiler})")
    for clock in 1..=2 {
      parts.push(".tilers article:nth-child({tiler}) .clock:nth-of-type({clock})")
    }
  }

  for part in parts {
    if tab.count(css(part)) == 0 { continue }
    values = attributes(tab, part, ["x", "y", "width", "transform", "data-name", "data-state"])
    seen.push("{part}: {values.join(" ")}")
  }

  seen
}

fn expect_tiles(tab: BrowserTab, today: Day, look: Str, tiles: [Size]) {
  expect (look, tab.count(css(".drawing {look}"))) == (look, tiles.size)
  if tiles.is_empty() { return }
  named = tiles.map(tile => "{look}[data-tile={today.floor.tiles[tile].name()}]")
  expect (look, tab.count(css(named.join(", ")))) == (look, tiles.size)
}

// Holds each tile of the plan to the tasks that are done, without the books.
fn expect_the_plan(tab: BrowserTab, today: Day, now: Seconds, hides_risk: Bool) {
  limits = today.job.limits(today.what_if)
  var laid = List<Size>(), late = List<Size>(), uncovered = List<Size>(), spoiled = List<Size>()
  for shift in today.shifts {
    var open = List<Size>(), bucket_good_until = 0, good_until = 0
    for task in shift.filter(it => it.to <= now) {
      match task.activity {
        :mixing(_) => bucket_good_until = task.to + limits.bucket
        :spreading(tiles) => {
          open = copy tiles
          good_until = min(task.to + limits.patch, bucket_good_until)
        }
        :laying(tile, _) => {
          laid.push(tile)
          open.retain(it => it != tile)
          if task.to > good_until and not hides_risk { late.push(tile) }
        }
        :scraping(..) => open.clear()
        else => {}
      }
    }

    uncovered += open
    if now > good_until and not hides_risk { spoiled += open }
  }

  expect_tiles(tab, today, ".tile", laid)
  expect_tiles(tab, today, ".flagged", late)
  expect_tiles(tab, today, ".mortar", uncovered)
  expect_tiles(tab, today, ".is-over_limit", spoiled)
}

// Another browser skips forward to where `played` has got to, and `played` then rewinds to it.
fn expect_the_same_by_any_way(played: BrowserTab, setup: Setup) {
  today = crew.work(setup.job, setup.what_if)
  now = played.value("Time of day").to_int() else panic("the slider has no time")
  expected = appearance(played)
  expect_the_plan(played, today, now, setup.hides_risk)
  has_story = setup.selection != :nothing and today.closing.laid.any(it => it.is_flagged)
  expect played.count(css("#story, .selection, .cause")) == if has_story { 3 } else { 0 }

  for (tab, from) in [(set_up(setup, "skipped"), "Start of the day"), (played, "End of the day")] {
    tab.click(from)
    tab.type("Time of day", "{now}")
    expect appearance(tab) == expected
    expect_the_plan(tab, today, now, setup.hides_risk)
  }
}

// How many tiles of each of the example's rows have each look.
fn tiles_by_row(tab: BrowserTab) -> List<Text> {
  var counts = List<Text>()
  for row in "ABCDEFGHIJKL".chars {
    for look in ["tile", "flagged", "is-fresh", "is-near_limit", "is-over_limit"] {
      counts.push("{row} {look} {tab.count(css(".{look}[data-tile^={row}]"))}")
    }
  }

  counts
}

test "a moment looks the same whether it's reached by playing, skipping or rewinding" {
  set_time_limit(120s)
  played = open_tab("/")
  played.set_frame_rate(each(5, 24))
  played.type("Speed", "fast")
  go_to(played, 8, 0)
  played.click("Play")
  wait(each(2100ms, 13300ms, 17s))
  played.click("Pause")
  second = played.value("Time of day")
  (expected, rows) = (appearance(played), tiles_by_row(played))

  skipped = open_tab("/")
  skipped.type("Speed", "fast")
  skipped.type("Time of day", second)
  expect appearance(skipped) == expected and tiles_by_row(skipped) == rows

  played.click("End of the day")
  played.type("Time of day", second)
  expect appearance(played) == expected and tiles_by_row(played) == rows
  played.click("Forward 10 minutes")
  expect appearance(played) != expected
  played.click("Back 10 minutes")
  expect appearance(played) == expected and tiles_by_row(played) == rows
}

test "a moment of any job looks the same, however it's reached" (setup: Setup, through: u8) {
  set_time_limit(120s)
  start = setup.job.start.seconds()
  length = crew.work(setup.job, setup.what_if).finish - start
  played = set_up(setup, "played")
  played.type("Time of day", "{start + length * through / 256}")
  played.click("Play")
  wait(2100ms)
  if played.has_text(css(".play"), "Pause") { played.click(css(".play")) }
  expect_the_same_by_any_way(played, setup)
}

test "watching a tile go down ends as skipping there does, with each mix of the switches" {
  set_time_limit(120s)
  what_if = WhatIf {
    smaller_patches: each(false, true),
    warmer_air: each(false, true),
    cuts_beforehand: each(false, true),
  }

  setup = Setup { job: Job {}, what_if, selection: :last_doubtful }
  played = set_up(setup, "played")
  played.click("Watch it happen")
  wait(10s)
  tile = crew.work(Job {}, what_if).closing.flagged().last()
  expect played.value("Time of day").to_int() == tile?.laid_at
  expect_the_same_by_any_way(played, setup)
}

// This needs a real layout, which is too slow to try on every job.
test "the gauges and the timeline's line are in the same places after a rewind" {
  setup = Setup { job: Job {}, what_if: WhatIf { warmer_air: true }, selection: :first_doubtful }
  tab = set_up(setup, "played")
  tab.resize(1440, 1000)
  tab.click("Watch it happen")
  wait(3s)
  moving = css(".gauge div, .future, .marker, .selection, .cause")
  (second, places) = (tab.value("Time of day"), tab.bounding_boxes(moving))
  for from in ["Start of the day", "End of the day"] {
    tab.click(from)
    expect tab.bounding_boxes(moving) != places
    tab.type("Time of day", second)
    expect tab.bounding_boxes(moving) == places
  }
}
