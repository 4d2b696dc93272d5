import test_tabs { css, open_tab }
import ./helpers { go_to, time_shown }

with test_tabs

test "the page fits a phone, a tablet and a laptop, where a tile can be pressed" {
  tab = open_tab("/")
  tab.resize(each(360, 800, 1280), 720)
  tab.click("Doubtful tile E2")
  expect time_shown(tab) == "09:10:27"
  expect not tab.overflows_horizontally(css("html"))
}

test "the whole board shows on a small laptop without scrolling" {
  tab = open_tab("/")
  tab.resize(1280, 720)
  board = tab.bounding_box(css(".board"))
  expect board.y + board.height <= 720.0
}

test "the buttons further down the page bring the plan back into view" {
  tab = open_tab("/")
  tab.resize(1280, 720)
  tab.click(each("Explain tile B7", "Play: Both precautions at 30 °C"))
  expect tab.bounding_box(css(".plan")).y >= 0.0
}

test "a gauge fills by its clock's share of the limit" {
  tab = open_tab("/")
  go_to(tab, 8, 30)
  whole = tab.bounding_boxes(css(".gauge"))[0].width
  filled = tab.bounding_boxes(css(".gauge div")).map(box => (box.width * 100.0 / whole).round())
  expect filled[..2] == [18.0, 90.0]
}

const overnight_job = `{"width_cm":800,"depth_cm":600,"tile_cm":30,"crew":[{"id":1,"name":"Al"}]}`

test "the skip buttons stay under the pointer when the time passes midnight" {
  tab = open_tab("/")
  tab.store(:local, "job", overnight_job)
  before = tab.bounding_box("End of the day")
  tab.click("End of the day")
  expect tab.bounding_box("End of the day").x == before.x
}

test "no playback control moves as the day goes by, on any screen" {
  tab = open_tab("/")
  tab.resize(each(360, 800, 1280, 1920), 1000)
  tab.store(:local, "job", overnight_job)
  controls = css(".controls :is(button, select)")
  places = tab.bounding_boxes(controls).map(box => (box.x, box.width))
  for hours in [11, 23, 24, 31] {
    go_to(tab, hours, 30)
    expect tab.bounding_boxes(controls).map(box => (box.x, box.width)) == places

    // It plays on from ten minutes later, or the last time, reaches the end.
    for key in ["k", "l"] { tab.press(key) }
    expect tab.bounding_boxes(controls).map(box => (box.x, box.width)) == places
  }
}
