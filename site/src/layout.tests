import test_tabs { BrowserTab, css, open_tab }
import ./helpers { go_to, laptop, open_job, time_shown }
import ./rules/job { Job, Pace, Prices, Tiler, WhatIf }
import ./sample_jobs { largest_room, overnight_job }

with test_tabs

test "the page fits a phone, a tablet and a laptop, where a tile can be pressed" {
  tab = open_tab("/")
  tab.resize(each(360, 800, 1280), 720)
  tab.click("Doubtful tile E2")
  expect time_shown(tab) == "09:10:27"
  expect not tab.overflows_horizontally(css("html"))
}

test "the whole board shows on a small laptop without scrolling" {
  tab = open_tab("/")
  tab.resize(1280, 720)
  board = tab.bounding_box(css(".board"))
  expect board.y + board.height <= 720.0
}

fn crew_at(paces: [Pace]) -> List<Tiler> {
  List.filled_by(paces.size, id => Tiler {
    id,
    name: "Maria Magdalena{id}",
    lay_seconds: paces[id],
  })
}

const watched_in_warmth = WhatIf { watches_clocks: true, warmer_air: true }

fn expect_the_board_to_fit(tab: BrowserTab) {
  board = tab.bounding_box(css(".board"))
  expect tab.bounding_box(css("main")).y == 0.0 and board.y + board.height <= 768.0
  expect not tab.overflows_horizontally(css("html"))
}

test "the board fits 1366 by 768 with long figures, and with tilers who can't watch" {
  set_time_limit(120s)
  pace: Pace = each(200, 201)
  job = Job {
    crew: crew_at([each(200, 201), pace, pace]),
    bucket_limit_minutes: 20,
    set_up_seconds: 300,
    spread_seconds: 300,
    prices: Prices { hour: 200, kilo: 20.00, lifting: 500 },
  }

  tab = open_job(job, what_if: watched_in_warmth, window: laptop)
  go_to(tab, 8, 0)
  expect_the_board_to_fit(tab)
  tab.resize(360, 720)
  expect not tab.overflows_horizontally(css("html"))
}

// Each tile takes a whole bucket, so the watched day has about the largest figures that any can.
test "the board fits 1366 by 768 on the longest watched day" {
  set_time_limit(120s)
  job = Job {
    ..largest_room,
    crew: crew_at([200]),
    bucket_kilos: 40,
    bucket_limit_minutes: 20,
    mix_minutes: 30,
    wash_minutes: 30,
    set_up_seconds: 300,
    spread_seconds: 300,
    prices: Prices { hour: 200, kilo: 20.00, lifting: 500 },
  }

  tab = open_job(job, what_if: watched_in_warmth, window: laptop)
  tab.click("End of the day")
  expect tab.count(css(".drawing .tile")) == tab.count(css(".chalk"))
  expect_the_board_to_fit(tab)
}

test "the timeline stays where it is while tilers scrape for a clock" {
  set_time_limit(120s)
  crew = crew_at(List.filled(each(2, 3), Pace(100)))
  job = Job { crew, bucket_limit_minutes: 20, walk_seconds: 300, cut_seconds: 5 }
  tab = open_job(job, what_if: watched_in_warmth, window: laptop)
  go_to(tab, 8, 0)
  before = tab.bounding_box(css(".track"))
  go_to(tab, 8, 22)
  expect tab.texts(css(".doing"))[..2].all(it => it.ends_with("for the bucket’s clock"))
  expect tab.bounding_box(css(".track")) == before
  expect tab.bounding_boxes(css(".tilers article")).all(it => it.x < before.x)
  expect_the_board_to_fit(tab)
}

test "the buttons further down the page bring the plan back into view" {
  tab = open_tab("/")
  tab.resize(1280, 720)
  tab.click(each("Explain tile B7", "Play: Both precautions at 30 °C"))
  expect tab.bounding_box(css(".plan")).y >= 0.0
}

test "a gauge fills by its clock's share of the limit" {
  tab = open_tab("/")
  go_to(tab, 8, 30)
  whole = tab.bounding_boxes(css(".gauge"))[0].width
  filled = tab.bounding_boxes(css(".gauge div")).map(box => (box.width * 100.0 / whole).round())
  expect filled[..2] == [18.0, 90.0]
}

test "the skip buttons stay under the pointer when the time passes midnight" {
  tab = open_job(overnight_job)
  go_to(tab, 8, 0)
  before = tab.bounding_box("End of the day")
  tab.click("End of the day")
  expect tab.bounding_box("End of the day").x == before.x
}

test "no playback control moves as the day goes by, on any screen" {
  tab = open_job(overnight_job, window: (each(360, 800, 1280, 1920), 1000))
  go_to(tab, 8, 0)
  controls = css(".controls :is(button, select)")
  places = tab.bounding_boxes(controls).map(box => (box.x, box.width))
  for hours in [11, 23, 24, 31] {
    go_to(tab, hours, 30)
    expect tab.bounding_boxes(controls).map(box => (box.x, box.width)) == places

    // It plays on from ten minutes later, or the last time, reaches the end.
    for key in ["k", "l"] { tab.press(key) }
    expect tab.bounding_boxes(controls).map(box => (box.x, box.width)) == places
  }
}

fn expect_save_and_cancel_in_view(tab: BrowserTab) {
  form = tab.bounding_box(css("dialog"))
  for name in ["Save", "Cancel"] {
    button = tab.bounding_box(name)
    expect 0.0 <= form.y <= button.y and button.y + button.height <= form.y + form.height <= 768.0
  }
}

test "Save and Cancel stay in view, even after a refusal, and don't cover its reason" {
  set_time_limit(120s)
  mistakes: List<(Str, Str)> = each(
    [("A kilo of mortar, $", "1.255")],
    [("Coffee due", "07:00")],
    ["Width, cm", "Tiler 1", "Bucket, kg", "Cut a tile, s", "Lunch, min", "A tiler’s hour, $"].map(
      field => (field, "")
    ),
  )
  tab = open_tab("/")

  // A browser's own bars can leave the page less than the screen's height.
  tab.resize(1366, each(768, 600))
  tab.click("Change them")
  expect_save_and_cancel_in_view(tab)
  for (field, text) in mistakes { tab.type(field, text) }
  tab.focus("Layout")
  tab.click("Save")
  expect_save_and_cancel_in_view(tab)
  reason = tab.bounding_boxes(css("dialog :is(.field-error, [role=alert])"))[0]
  expect 0.0 < reason.y < reason.y + reason.height <= tab.bounding_box(css("dialog footer")).y
}
