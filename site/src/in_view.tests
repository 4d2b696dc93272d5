// The plan and the clocks are in the window together while "Watch it happen" plays.
import json
import test_tabs { BrowserTab, css, wait }
import ./helpers { is_inside, open_job, time_shown }
import ./rules/job { Job, Tiler }

with test_tabs

const whole_lesson = ".drawing, .clock, .controls time"

fn is_in_window(tab: BrowserTab, window: (Int, Int), selector: Str) -> Bool {
  whole = test_tabs.BoundingBox { x: 0.0, y: 0.0, width: F64(window.0), height: F64(window.1) }
  boxes = tab.bounding_boxes(css(selector))
  boxes.size == tab.count(css(selector)) and boxes.all(box => is_inside(box, whole))
}

fn expect_in_view_until_it_stops(tab: BrowserTab, window: (Int, Int), selector: Str) {
  loop {
    expect (window, is_in_window(tab, window, selector)) == (window, true)
    if tab.texts(css(".play")) != ["Pause"] { return }
    wait(500ms)
  }
}

test "N and then W plays with the plan, the clocks and the time in a projector's window" {
  set_time_limit(120s)
  window = each((1024, 768), (1093, 614), (768, 1024))
  with_sam = Job { crew: Job {}.crew + [Tiler { id: 3, name: "Sam", lay_seconds: 110 }] }
  (job, tile, stop) = each((Job {}, "A11", "08:32:30"), (with_sam, "A16", "08:32:08"))
  tab = open_job(job, window)
  for key in ["n", "w"] { tab.press(key) }
  expect_in_view_until_it_stops(tab, window, whole_lesson)
  expect tab.texts(css("#story h2")) == ["Tile {tile}"] and time_shown(tab) == stop
  expect tab.count(css(".clock")) == 2 * job.crew.size
  if tile == "A11" { expect tab.texts(css(".age"))[3] == "20 min 30 s" }
}

test "on a phone it plays with the plan and Dev's clocks in the window" {
  set_time_limit(120s)
  tab = open_job(Job {}, (390, 844))
  for key in ["n", "w"] { tab.press(key) }
  expect_in_view_until_it_stops(tab, (390, 844), ".drawing, .tilers article:nth-child(2) .clock")
  expect time_shown(tab) == "08:32:30"
}
