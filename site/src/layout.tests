import test_tabs { BrowserTab, css, open_tab }
import ./helpers { go_to, time_shown }

with test_tabs

test "the page fits a phone, a tablet and a laptop, where a tile can be pressed" {
  tab = open_tab("/")
  tab.resize(each(360, 800, 1280), 720)
  tab.click("Doubtful tile E2")
  expect time_shown(tab) == "09:10:27"
  expect not tab.overflows_horizontally(css("html"))
}

test "the whole board shows on a small laptop without scrolling" {
  tab = open_tab("/")
  tab.resize(1280, 720)
  board = tab.bounding_box(css(".board"))
  expect board.y + board.height <= 720.0
}

test "the buttons further down the page bring the plan back into view" {
  tab = open_tab("/")
  tab.resize(1280, 720)
  tab.click(each("Explain tile B7", "Play: Both precautions at 30 °C"))
  expect tab.bounding_box(css(".plan")).y >= 0.0
}

test "a gauge fills by its clock's share of the limit" {
  tab = open_tab("/")
  go_to(tab, 8, 30)
  whole = tab.bounding_boxes(css(".gauge"))[0].width
  filled = tab.bounding_boxes(css(".gauge div")).map(box => (box.width * 100.0 / whole).round())
  expect filled[..2] == [18.0, 90.0]
}

const overnight_job = `{"width_cm":800,"depth_cm":600,"tile_cm":30,"crew":[{"id":1,"name":"Al"}]}`

test "the skip buttons stay under the pointer when the time passes midnight" {
  tab = open_tab("/")
  tab.store(:local, "job", overnight_job)
  before = tab.bounding_box("End of the day")
  tab.click("End of the day")
  expect tab.bounding_box("End of the day").x == before.x
}

test "no playback control moves as the day goes by, on any screen" {
  tab = open_tab("/")
  tab.resize(each(360, 800, 1280, 1920), 1000)
  tab.store(:local, "job", overnight_job)
  controls = css(".controls :is(button, select)")
  places = tab.bounding_boxes(controls).map(box => (box.x, box.width))
  for hours in [11, 23, 24, 31] {
    go_to(tab, hours, 30)
    expect tab.bounding_boxes(controls).map(box => (box.x, box.width)) == places

    // It plays on from ten minutes later, or the last time, reaches the end.
    for key in ["k", "l"] { tab.press(key) }
    expect tab.bounding_boxes(controls).map(box => (box.x, box.width)) == places
  }
}

fn expect_save_and_cancel_in_view(tab: BrowserTab) {
  form = tab.bounding_box(css("dialog"))
  for name in ["Save", "Cancel"] {
    button = tab.bounding_box(name)
    expect 0.0 <= form.y <= button.y and button.y + button.height <= form.y + form.height <= 768.0
  }
}

test "Save and Cancel stay in view, even after a refusal, and don't cover its reason" {
  set_time_limit(120s)
  mistakes: List<(Str, Str)> = each(
    [("A kilo of mortar, $", "1.255")],
    [("Coffee due", "07:00")],
    ["Width, cm", "Tiler 1", "Bucket, kg", "Cut a tile, s", "Lunch, min", "A tiler’s hour, $"]
      .map(field => (field, "")),
  )
  tab = open_tab("/")

  // A browser's own bars can leave the page less than the screen's height.
  tab.resize(1366, each(768, 600))
  tab.click("Change them")
  expect_save_and_cancel_in_view(tab)
  for (field, text) in mistakes { tab.type(field, text) }
  tab.focus("Layout")
  tab.click("Save")
  expect_save_and_cancel_in_view(tab)
  reason = tab.bounding_boxes(css("dialog :is(.field-error, [role=alert])"))[0]
  expect 0.0 < reason.y < reason.y + reason.height <= tab.bounding_box(css("dialog footer")).y
}
