// The plan and the clocks are in the window together while "Watch it happen" plays.
import test_tabs { BoundingBox, BrowserTab, css, wait }
import ./helpers { WindowSize, is_inside, laptop, open_job, phone, time_shown }
import ./rules/crew
import ./rules/job { Job, Tiler, WhatIf }

with test_tabs

const whole_lesson = ".drawing, .clock, .controls time"

fn is_in_window(tab: BrowserTab, window: WindowSize, selector: Str) -> Bool {
  whole = BoundingBox { x: 0.0, y: 0.0, width: F64(window.0), height: F64(window.1) }
  boxes = tab.bounding_boxes(css(selector))
  boxes.size == tab.count(css(selector)) and boxes.all(box => is_inside(box, whole))
}

fn expect_in_view_until_it_stops(tab: BrowserTab, window: WindowSize, selector: Str) {
  loop {
    expect (window, is_in_window(tab, window, selector)) == (window, true)
    if tab.texts(css(".play")) != ["Pause"] { return }
    wait(500ms)
  }
}

test "N and then W plays with the plan, the clocks and the time in a projector's window" {
  set_time_limit(120s)
  window = each((1024, 768), (1093, 614), (768, 1024))
  with_sam = Job { crew: Job {}.crew + [Tiler { id: 3, name: "Sam", lay_seconds: 110 }] }
  (job, tile, stop) = each((Job {}, "A11", "08:32:30"), (with_sam, "A16", "08:32:08"))
  tab = open_job(job, window: window)
  for key in ["n", "w"] { tab.press(key) }
  expect_in_view_until_it_stops(tab, window, whole_lesson)
  expect tab.texts(css("#story h2")) == ["Tile {tile}"] and time_shown(tab) == stop
  expect tab.count(css(".clock")) == 2 * job.crew.size
  if tile == "A11" { expect tab.texts(css(".age"))[3] == "20 min 30 s" }
}

test "on a phone it plays with the plan and Dev's clocks in the window" {
  set_time_limit(120s)
  tab = open_job(Job {}, window: phone)
  for key in ["n", "w"] { tab.press(key) }
  expect_in_view_until_it_stops(tab, phone, ".drawing, .tilers article:nth-child(2) .clock")
  expect time_shown(tab) == "08:32:30"
}

// These are the corners of each layout's range of windows.
const large_windows = [
  (768, 600),
  (768, 767),
  (768, 768),
  (768, 1400),
  (1119, 600),
  (1119, 1118),
  (1119, 1119),
  (1120, 600),
  (1120, 1400),
  (2560, 600),
  (2560, 1440),
]

const small_windows = [(390, 844), (390, 600), (719, 600), (720, 600), (767, 844), (1024, 480)]

// The names are as wide as any. The last tiler is too slow to watch the clocks and lays tiles late,
// while the others do watch them, and so have the longest tasks to show.
fn crowded_job(crew_size: Size) -> Job {
  tilers = List.filled_by(crew_size, id => Tiler {
    id,
    name: "W".repeat(16),
    lay_seconds: if id + 1 == crew_size { 300 } else { 100 },
  })

  Job {
    crew: tilers,
    air: 30,
    bucket_limit_minutes: 20,
    set_up_seconds: 300,
    spread_seconds: 300,
    tile_cm: 60,
  }
}

test "in any window, from anywhere on the page, a tile is watched with its lesson in view" {
  set_time_limit(240s)
  job = crowded_job(each(1..=3))
  is_large = each(true, false)
  tab = open_job(job, window: laptop, has_touch: each(false, true))
  tab.click("Watch the clocks")
  tab.type("Speed", "fast")
  tab.press("n")
  lesson = if is_large { whole_lesson } else { ".drawing, .tilers article:last-child .clock" }
  for window in if is_large { large_windows[..] } else { small_windows[..] } {
    tab.resize(window.0, window.1)
    for place in ["Rows per page", "Change them"] {
      tab.focus(place)
      tab.press("w")
      expect tab.texts(css(".play")) == ["Pause"] and is_in_window(tab, window, lesson)
    }

    expect_in_view_until_it_stops(tab, window, lesson)
    expect not tab.overflows_horizontally(css("html"))
  }
}

fn height_of(tab: BrowserTab, selector: Str) -> F64 {
  boxes = tab.bounding_boxes(css(selector))
  (boxes.map(it => it.y + it.height).max() else 0.0) - (boxes.map(it => it.y).min() else 0.0)
}

test "with no story, the plan, every clock and the time fit any window from 768 by 600" {
  set_time_limit(240s)
  tab = open_job(crowded_job(each(1..=3)), window: laptop, has_touch: each(false, true))
  tab.click("Watch the clocks")
  for window in large_windows {
    tab.resize(window.0, window.1)
    expect tab.bounding_boxes(css(whole_lesson)).size == tab.count(css(whole_lesson))
    expect (window, height_of(tab, whole_lesson) <= F64(window.1)) == (window, true)
  }
}

test "the playback controls stay put under the crew, whatever the crew are doing" {
  set_time_limit(240s)
  job = crowded_job(each(2, 3))
  tab = open_job(job, window: each(phone, (720, 1024)))
  tab.click("Watch the clocks")
  var drops = List<F64>()
  for task in crew.work(job, WhatIf { watches_clocks: true }).shifts[0][..16] {
    tab.type("Time of day", "{task.from}")
    drops.push((tab.bounding_box(css(".play")).y - tab.bounding_box(css(".plan")).y).round())
  }

  expect drops.min() == drops.max()
}
