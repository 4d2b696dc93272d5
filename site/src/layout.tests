// What fits in each window, what is scrolled into view, and what has to stay put.
import test_tabs { BoundingBox, BrowserTab, css, open_tab, wait }
import ./helpers { WindowSize, go_to, is_inside, laptop, open_job, phone, time_shown }
import ./rules/crew
import ./rules/job { Job, Pace, Prices, Tiler, WhatIf }
import ./sample_jobs { largest_room, overnight_job }

with test_tabs

test "the page fits a phone, a tablet and a laptop, where a tile can be pressed" {
  tab = open_tab("/")
  tab.resize(each(360, 800, 1280), 720)
  tab.click("Doubtful tile E2")
  expect time_shown(tab) == "09:10:27"
  expect not tab.overflows_horizontally(css("html"))
}

test "the whole board shows on a small laptop without scrolling" {
  tab = open_tab("/")
  tab.resize(1280, 720)
  board = tab.bounding_box(css(".board"))
  expect board.y + board.height <= 720.0
}

fn crew_at(paces: [Pace]) -> List<Tiler> {
  List.filled_by(paces.size, id => Tiler {
    id,
    name: "Maria Magdalena{id}",
    lay_seconds: paces[id],
  })
}

const watched_in_warmth = WhatIf { watches_clocks: true, warmer_air: true }

fn expect_the_board_to_fit(tab: BrowserTab) {
  board = tab.bounding_box(css(".board"))
  expect tab.bounding_box(css("main")).y == 0.0 and board.y + board.height <= 768.0
  expect not tab.overflows_horizontally(css("html"))
}

test "the board fits 1366 by 768 with long figures, and with tilers who can't watch" {
  set_time_limit(120s)
  pace: Pace = each(200, 201)
  job = Job {
    crew: crew_at([each(200, 201), pace, pace]),
    bucket_limit_minutes: 20,
    set_up_seconds: 300,
    spread_seconds: 300,
    prices: Prices { hour: 200, kilo: 20.00, lifting: 500 },
  }

  tab = open_job(job, what_if: watched_in_warmth, window: laptop)
  go_to(tab, 8, 0)
  expect_the_board_to_fit(tab)
  tab.resize(360, 720)
  expect not tab.overflows_horizontally(css("html"))
}

// Each tile takes a whole bucket, so the watched day has about the largest figures that any can.
test "the board fits 1366 by 768 on the longest watched day" {
  set_time_limit(120s)
  job = Job {
    ..largest_room,
    crew: crew_at([200]),
    bucket_kilos: 40,
    bucket_limit_minutes: 20,
    mix_minutes: 30,
    wash_minutes: 30,
    set_up_seconds: 300,
    spread_seconds: 300,
    prices: Prices { hour: 200, kilo: 20.00, lifting: 500 },
  }

  tab = open_job(job, what_if: watched_in_warmth, window: laptop)
  tab.click("End of the day")
  expect tab.count(css(".drawing .tile")) == tab.count(css(".chalk"))
  expect_the_board_to_fit(tab)
}

const whole_lesson = ".drawing, .clock, .controls time"

fn is_in_window(tab: BrowserTab, window: WindowSize, selector: Str) -> Bool {
  whole = BoundingBox { x: 0.0, y: 0.0, width: F64(window.0), height: F64(window.1) }
  boxes = tab.bounding_boxes(css(selector))
  boxes.size == tab.count(css(selector)) and boxes.all(box => is_inside(box, whole))
}

fn expect_in_view_until_it_stops(tab: BrowserTab, window: WindowSize, selector: Str) {
  loop {
    expect (window, is_in_window(tab, window, selector)) == (window, true)
    if tab.texts(css(".play")) != ["Pause"] { return }
    wait(500ms)
  }
}

test "N and then W plays with the plan, the clocks and the time in a projector's window" {
  set_time_limit(120s)
  window = each((1024, 768), (1093, 614), (768, 1024))
  with_sam = Job { crew: Job {}.crew + [Tiler { id: 3, name: "Sam", lay_seconds: 110 }] }
  (job, tile, stop) = each((Job {}, "A11", "08:32:30"), (with_sam, "A16", "08:32:08"))
  tab = open_job(job, window: window)
  for key in ["n", "w"] { tab.press(key) }
  expect_in_view_until_it_stops(tab, window, whole_lesson)
  expect tab.texts(css("#story h2")) == ["Tile {tile}"] and time_shown(tab) == stop
  expect tab.count(css(".clock")) == 2 * job.crew.size
  if tile == "A11" { expect tab.texts(css(".age"))[3] == "20 min 30 s" }
}

test "on a phone it plays with the plan and Dev's clocks in the window" {
  set_time_limit(120s)
  tab = open_job(Job {}, window: phone)
  for key in ["n", "w"] { tab.press(key) }
  expect_in_view_until_it_stops(tab, phone, ".drawing, .tilers article:nth-child(2) .clock")
  expect time_shown(tab) == "08:32:30"
}

// These are the corners of each layout's range of windows.
const large_windows = [
  (768, 600),
  (768, 767),
  (768, 768),
  (768, 1400),
  (1119, 600),
  (1119, 1118),
  (1119, 1119),
  (1120, 600),
  (1120, 1400),
  (2560, 600),
  (2560, 1440),
]

const small_windows = [(390, 844), (390, 600), (719, 600), (720, 600), (767, 844), (1024, 480)]

// The names are as wide as any. The last tiler is too slow to watch the clocks and lays tiles late,
// while the others do watch them, and so have the longest tasks to show.
fn crowded_job(crew_size: Size) -> Job {
  tilers = List.filled_by(crew_size, id => Tiler {
    id,
    name: "W".repeat(16),
    lay_seconds: if id + 1 == crew_size { 300 } else { 100 },
  })

  Job {
    crew: tilers,
    air: 30,
    bucket_limit_minutes: 20,
    set_up_seconds: 300,
    spread_seconds: 300,
    tile_cm: 60,
  }
}

test "in any window, from anywhere on the page, a tile is watched with its lesson in view" {
  set_time_limit(240s)
  job = crowded_job(each(1..=3))
  is_large = each(true, false)
  tab = open_job(job, window: laptop, has_touch: each(false, true))
  tab.click("Watch the clocks")
  tab.type("Speed", "fast")
  tab.press("n")
  lesson = if is_large { whole_lesson } else { ".drawing, .tilers article:last-child .clock" }
  for window in if is_large { large_windows[..] } else { small_windows[..] } {
    tab.resize(window.0, window.1)
    for place in ["Rows per page", "Change them"] {
      tab.focus(place)
      tab.press("w")
      expect tab.texts(css(".play")) == ["Pause"] and is_in_window(tab, window, lesson)
    }

    expect_in_view_until_it_stops(tab, window, lesson)
    expect not tab.overflows_horizontally(css("html"))
  }
}

fn height_of(tab: BrowserTab, selector: Str) -> F64 {
  boxes = tab.bounding_boxes(css(selector))
  (boxes.map(it => it.y + it.height).max() else 0.0) - (boxes.map(it => it.y).min() else 0.0)
}

test "with no story, the plan, every clock and the time fit any window from 768 by 600" {
  set_time_limit(240s)
  tab = open_job(crowded_job(each(1..=3)), window: laptop, has_touch: each(false, true))
  tab.click("Watch the clocks")
  for window in large_windows {
    tab.resize(window.0, window.1)
    expect tab.bounding_boxes(css(whole_lesson)).size == tab.count(css(whole_lesson))
    expect (window, height_of(tab, whole_lesson) <= F64(window.1)) == (window, true)
  }
}

test "the buttons further down the page bring the plan back into view" {
  tab = open_tab("/")
  tab.resize(1280, 720)
  tab.click(each("Explain tile B7", "Play: Both precautions at 30 °C"))
  expect tab.bounding_box(css(".plan")).y >= 0.0
}

test "the timeline stays where it is while tilers scrape for a clock" {
  set_time_limit(120s)
  crew = crew_at(List.filled(each(2, 3), Pace(100)))
  job = Job { crew, bucket_limit_minutes: 20, walk_seconds: 300, cut_seconds: 5 }
  tab = open_job(job, what_if: watched_in_warmth, window: laptop)
  go_to(tab, 8, 0)
  before = tab.bounding_box(css(".track"))
  go_to(tab, 8, 22)
  expect tab.texts(css(".doing"))[..2].all(it => it.ends_with("for the bucket’s clock"))
  expect tab.bounding_box(css(".track")) == before
  expect tab.bounding_boxes(css(".tilers article")).all(it => it.x < before.x)
  expect_the_board_to_fit(tab)
}

test "the skip buttons stay under the pointer when the time passes midnight" {
  tab = open_job(overnight_job)
  go_to(tab, 8, 0)
  before = tab.bounding_box("End of the day")
  tab.click("End of the day")
  expect tab.bounding_box("End of the day").x == before.x
}

test "no playback control moves as the day goes by, on any screen" {
  tab = open_job(overnight_job, window: (each(360, 800, 1280, 1920), 1000))
  go_to(tab, 8, 0)
  controls = css(".controls :is(button, select)")
  places = tab.bounding_boxes(controls).map(box => (box.x, box.width))
  for hours in [11, 23, 24, 31] {
    go_to(tab, hours, 30)
    expect tab.bounding_boxes(controls).map(box => (box.x, box.width)) == places

    // It plays on from ten minutes later, or the last time, reaches the end.
    for key in ["k", "l"] { tab.press(key) }
    expect tab.bounding_boxes(controls).map(box => (box.x, box.width)) == places
  }
}

test "the playback controls stay put under the crew, whatever the crew are doing" {
  set_time_limit(240s)
  job = crowded_job(each(2, 3))
  tab = open_job(job, window: each(phone, (720, 1024)))
  tab.click("Watch the clocks")
  var drops = List<F64>()
  for task in crew.work(job, WhatIf { watches_clocks: true }).shifts[0][..16] {
    tab.type("Time of day", "{task.from}")
    drops.push((tab.bounding_box(css(".play")).y - tab.bounding_box(css(".plan")).y).round())
  }

  expect drops.min() == drops.max()
}

fn expect_save_and_cancel_in_view(tab: BrowserTab) {
  form = tab.bounding_box(css("dialog"))
  for name in ["Save", "Cancel"] {
    button = tab.bounding_box(name)
    expect 0.0 <= form.y <= button.y and button.y + button.height <= form.y + form.height <= 768.0
  }
}

test "Save and Cancel stay in view, even after a refusal, and don't cover its reason" {
  set_time_limit(120s)
  mistakes: List<(Str, Str)> = each(
    [("A kilo of mortar, $", "1.255")],
    [("Coffee due", "07:00")],
    ["Width, cm", "Tiler 1", "Bucket, kg", "Cut a tile, s", "Lunch, min", "A tiler’s hour, $"].map(
      field => (field, "")
    ),
  )
  tab = open_tab("/")

  // A browser's own bars can leave the page less than the screen's height.
  tab.resize(1366, each(768, 600))
  tab.click("Change them")
  expect_save_and_cancel_in_view(tab)
  for (field, text) in mistakes { tab.type(field, text) }
  tab.focus("Layout")
  tab.click("Save")
  expect_save_and_cancel_in_view(tab)
  reason = tab.bounding_boxes(css("dialog :is(.field-error, [role=alert])"))[0]
  expect 0.0 < reason.y < reason.y + reason.height <= tab.bounding_box(css("dialog footer")).y
}
