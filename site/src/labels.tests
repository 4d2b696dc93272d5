// The labels along the timeline and round the plan.
import test_tabs { css }
import ./helpers { number_in, open_job }
import ./rules/job { Job, Tiler, at }
import ./sample_jobs { overnight_job, smallest_room }

with test_tabs

test "the hours of a job that runs past midnight say which day they're on" {
  tab = open_job(overnight_job)
  expect tab.texts(css(".ending b"))[2] == "day 2, 07:34"
  expect tab.texts(css(".hours span"))[5..] == ["23:00", "02:00 day 2", "05:00 day 2"]
}

test "each hour names the moment that it stands at, and is clear of the next, on a job of any length" {
  set_time_limit(120s)
  pace = each(5, 40, 90, 150, 220, 300)
  crew: List<Tiler> = [Tiler { id: 1, name: "Alexandrina", lay_seconds: pace }]
  job = Job { tile_cm: 30, crew, spread_seconds: pace, bucket_limit_minutes: each(20, 120) }
  expect_the_hours_in_place(job)
}

test "the marks stay on whole hours, whenever the day starts" {
  set_time_limit(120s)
  expect_the_hours_in_place(Job { start: each(at(5, 1), at(6, 30), at(8, 59)) })
}

fn expect_the_hours_in_place(job: Job) {
  start = F64(Int(job.start)) / 60.0
  tab = open_job(job)
  finish = number_in(tab, "Time of day", "max")
  for width in [1280, 730, 360] {
    tab.resize(width, 720)
    expect not tab.overflows_horizontally(css("html"))
    track = tab.bounding_box(css(".track"))
    boxes = tab.bounding_boxes(css(".hours span"))
    for i, label in tab.texts(css(".hours span")) {
      share = (boxes[i].x + boxes[i].width / 2.0 - track.x) / track.width
      stands_at = start + share * (finish / 3600.0 - start)
      hours = stands_at.round().to_int() else panic("the track has no width")
      expect (stands_at - F64(hours)).abs() < (finish / 3600.0 - start) / track.width
      clock = "{(hours % 24).zero_pad(2)}:00"
      expect label == if hours < 24 { clock } else { "{clock} day {hours / 24 + 1}" }
      expect i == 0 or not boxes[i].overlaps(boxes[i - 1])
    }
  }
}

test "the number of a narrow last column isn't out in the yard" {
  tab = open_job(Job { ..smallest_room, width_cm: 305 })

  // The right wall is at 856 on the sheet.
  expect number_in(tab, css(".grid-name", text: "6"), "x") <= 856.0
}

test "each column's number and each row's letter is in line with its tiles" {
  set_time_limit(120s)
  tile_cm = each(30, 47, 60)
  leftover = each(0, 1, tile_cm / 3, tile_cm - 1)
  job = Job { tile_cm, width_cm: 10 * tile_cm + leftover, depth_cm: 8 * tile_cm - leftover }
  tab = open_job(job)
  squares = tab.bounding_boxes(css(".chalk"))
  (names, labels) = (tab.texts(css(".grid-name")), tab.bounding_boxes(css(".grid-name")))
  for i, tile in job.floor().tiles {
    letter = labels[names.find(tile.name()[..1]) else panic("a row has no letter")]
    number = labels[names.find(tile.name()[1..]) else panic("a column has no number")]
    expect 0.0 <= number.x + number.width / 2.0 - squares[i].x <= squares[i].width
    expect 0.0 <= letter.y + letter.height / 2.0 - squares[i].y <= squares[i].height
  }
}
