// The timeline: its lanes, its hours, and setting the time on it by mouse or key.
import test_tabs { css, open_tab }
import ./helpers { attributes, number_in, open_job, time_shown }
import ./rules/job { Job, Tiler, at }
import ./sample_jobs { overnight_job }

with test_tabs

// Marta's first patch lay open from 08:12:00 to 08:36:22, which is 121% of 20 minutes. Her first
// bucket lasted from 08:08:00 to 09:40:18, which is 76% of 120 minutes.
test "the timeline draws each clock against its limit" {
  tab = open_tab("/")
  drawn = [
    "M 29520 0 L 30982 -121 V 0 Z",
    "M 30720 -100 L 30982 -121 V -100 Z",
    "M 29280 0 L 34818 -76",
  ]

  for path in drawn { expect tab.count(css(".lane:first-child [d='{path}']")) == 1 }
  expect attributes(tab, ".lane:first-child [x='29520']", ["data-band", "width"]) == ["saw", "580"]
  expect tab.count(css(".lane [data-band=late]")) == 31
  expect tab.count(css(".lane [data-band=away]")) == 6
  expect tab.count(css(".lane .bucket.over")) == 1
  expect tab.texts(css(".hours span")).join(" ") == "08:00 09:00 10:00 11:00 12:00 13:00 14:00"
}

// Dev's patch passed its limit at 10:52:41. The styles give `.over` the plan's paler red.
test "the timeline and its key tell a clock that's past its limit from a tile laid too late" {
  tab = open_tab("/")
  expect tab.texts(css(".player .key span")) == [
    "Patch clock", "Bucket clock", "Limit", "Past limit", "Tiling", "Mixing, clearing", "Saw",
    "Away", "Laid too late",
  ]

  expect tab.texts(css(".player .key span:has(.patch.over)")) == ["Past limit"]
  expect tab.texts(css(".player .key span:has([data-band=late])")) == ["Laid too late"]
  expect tab.count(css(".lane:nth-child(2) .patch.over[d^='M 39161 -100']")) == 1
}

test "the hours of a job that runs past midnight say which day they're on" {
  tab = open_job(overnight_job)
  expect tab.texts(css(".ending b"))[2] == "day 2, 07:34"
  expect tab.texts(css(".hours span"))[5..] == ["23:00", "02:00 day 2", "05:00 day 2"]
}

fn expect_the_hours_in_place(job: Job) {
  start = F64(Int(job.start)) / 60.0
  tab = open_job(job)
  finish = number_in(tab, "Time of day", "max")
  for width in [1280, 730, 360] {
    tab.resize(width, 720)
    expect not tab.overflows_horizontally(css("html"))
    track = tab.bounding_box(css(".track"))
    boxes = tab.bounding_boxes(css(".hours span"))
    for i, label in tab.texts(css(".hours span")) {
      share = (boxes[i].x + boxes[i].width / 2.0 - track.x) / track.width
      stands_at = start + share * (finish / 3600.0 - start)
      hours = stands_at.round().to_int() else panic("the track has no width")
      expect (stands_at - F64(hours)).abs() < (finish / 3600.0 - start) / track.width
      clock = "{(hours % 24).zero_pad(2)}:00"
      expect label == if hours < 24 { clock } else { "{clock} day {hours / 24 + 1}" }
      expect i == 0 or not boxes[i].overlaps(boxes[i - 1])
    }
  }
}

test "each hour names the moment that it stands at, and is clear of the next, on a job of any length" {
  set_time_limit(120s)
  pace = each(5, 40, 90, 150, 220, 300)
  crew: List<Tiler> = [Tiler { id: 1, name: "Alexandrina", lay_seconds: pace }]
  job = Job { tile_cm: 30, crew, spread_seconds: pace, bucket_limit_minutes: each(20, 120) }
  expect_the_hours_in_place(job)
}

test "the marks stay on whole hours, whenever the day starts" {
  set_time_limit(120s)
  expect_the_hours_in_place(Job { start: each(at(5, 1), at(6, 30), at(8, 59)) })
}

test "the timeline's line goes where it's pressed, from either direction" {
  tab = open_tab("/")
  tab.resize(1440, 1000)
  track = tab.bounding_box(css(".track"))
  for from in ["Start of the day", "End of the day"] {
    tab.click(from)
    tab.point_at("Time of day", track.width / 4.0, 20.0)
    tab.pointer_down()
    tab.pointer_up()

    // A quarter of the way from 08:00:00 to 14:52:37 is 09:43:09, and a pixel is 19 seconds.
    expect "09:42:45" < time_shown(tab) < "09:43:30"
    expect (tab.bounding_box(css(".future")).x - track.x - track.width / 4.0).abs() < 1.5
  }
}

test "the mouse drags the time along the timeline, even once it has strayed off it" {
  tab = open_tab("/")
  tab.resize(1440, 1000)
  width = tab.bounding_box(css(".track")).width
  tab.point_at("Time of day", width / 2.0, 20.0)
  tab.pointer_down()
  tab.point_at("Time of day", width / 4.0, -60.0)
  expect "09:42:45" < time_shown(tab) < "09:43:30"
  tab.pointer_up()
  tab.point_at("Time of day", width / 2.0, 20.0)
  expect "09:42:45" < time_shown(tab) < "09:43:30"
}

test "an arrow key moves the slider by a minute" {
  tab = open_tab("/")
  tab.press_in("Time of day", "right")
  expect time_shown(tab) == "11:06:00"
}

test "the slider follows a day that gets longer, and leaves the shortcuts working" {
  tab = open_tab("/")
  tab.click("End of the day")
  tab.click("Smaller patches")
  expect tab.value("Time of day") == tab.attribute("Time of day", "max")
  tab.press_in("Time of day", "k")
  expect tab.is_visible("Pause")
}

test "the left and down arrows go back a minute, and the up arrow goes forward" {
  tab = open_tab("/")
  times = ["left", "down", "up"].map(key => {
    tab.press_in("Time of day", key)
    time_shown(tab)
  })

  expect times == ["11:04:00", "11:03:00", "11:04:00"]
}
