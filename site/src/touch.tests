// A finger can scroll the page from the timeline, or set the time on it.
import test_tabs { BrowserTab, css, wait }
import ./helpers { open_job, phone, time_shown }
import ./rules/job { Job }

with test_tabs

fn open_on_a_phone() -> BrowserTab {
  tab = open_job(Job {}, window: phone, has_touch: true)
  tab.focus("Time of day")
  tab
}

// The finger goes down at the left of the timeline, and then to each of these offsets from there.
// It gives whether the page scrolled.
fn swipe(tab: BrowserTab, path: [(F64, F64)]) -> Bool {
  before = tab.bounding_box(css("main")).y
  tab.finger_down("Time of day", 40.0, 40.0)
  for (right, down) in path { tab.finger_move("Time of day", 40.0 + right, 40.0 + down) }
  tab.finger_up()
  tab.bounding_box(css("main")).y != before
}

test "a swipe up or down the timeline only scrolls, and a tap or a drag sets the time" {
  tab = open_on_a_phone()
  for down in [-120.0, 120.0] {
    expect swipe(tab, [(0.0, down)]) and time_shown(tab) == "11:05:00"
  }

  expect not swipe(tab, [])
  tapped = time_shown(tab)
  expect "08:45" < tapped < "09:10"
  expect not swipe(tab, [(60.0, 0.0)]) and "10:10" < time_shown(tab) < "10:35"
}

// What a scroll has to leave alone.
fn place_in(tab: BrowserTab) -> List<Text> {
  tab.texts(css(".controls time, .play, #story h2")) + [tab.value("Time of day")]
}

// Straight ones at every slant, and some that set off one way and then turn.
const paths: List<List<(F64, F64)>> = [
  [(0.0, -90.0)],
  [(30.0, 90.0)],
  [(-30.0, -90.0)],
  [(80.0, 90.0)],
  [(90.0, -90.0)],
  [(90.0, 80.0)],
  [(90.0, -20.0)],
  [(-30.0, 0.0)],
  [(12.0, 0.0), (12.0, -120.0)],
  [(0.0, 40.0), (200.0, 50.0)],
  [(60.0, 0.0), (70.0, -120.0)],
]

test "any swipe from the timeline either scrolls the page or sets the time, and never both" {
  set_time_limit(120s)
  tab = open_on_a_phone()
  key = each("n", "w")
  var scrolls = 0
  for path in paths {
    for pressed in ["escape", "n", key] { tab.press(pressed) }
    tab.focus("Time of day")
    before = place_in(tab)
    scrolled = swipe(tab, path)
    expect (path, place_in(tab) == before) == (path, scrolled)
    if scrolled { scrolls += 1 }
  }

  expect 5 <= scrolls <= paths.size - 4
}

test "a tile that's being watched still stops as it's laid, after a scroll" {
  tab = open_on_a_phone()
  for key in ["n", "w"] { tab.press(key) }
  expect swipe(tab, [(0.0, -90.0)])
  wait(6s)
  expect place_in(tab) == ["Play", "08:32:30", "Tile A11", "30750"]
}

test "a swipe from anywhere else on the board only scrolls" {
  set_time_limit(120s)
  tab = open_on_a_phone()
  for key in ["n", "l", "l", "l"] { tab.press(key) }
  before = place_in(tab)
  for target in ["Warmer air", "Watch it happen", "Doubtful tile B7", "Start of the day"] {
    tab.focus(target)
    top = tab.bounding_box(css("main")).y
    tab.finger_down(target, 10.0, 14.0)
    tab.finger_move(target, 10.0, -90.0)
    tab.finger_up()
    expect tab.bounding_box(css("main")).y < top and place_in(tab) == before
  }
}

test "the time follows a finger along the timeline, and the keys and the mouse work after one" {
  set_time_limit(120s)
  tab = open_on_a_phone()
  width = tab.bounding_box("Time of day").width
  tab.finger_down("Time of day", 40.0, 40.0)

  // The day runs from 08:00:00 to 14:52:37, and a pixel is about 80 seconds.
  for (share, from, to) in [
    (0.25, "09:42", "09:45"), (1.05, "14:52", "14:53"), (0.5, "11:25", "11:28"),
  ] {
    tab.finger_move("Time of day", width * share, 40.0)
    expect from < time_shown(tab) < to
  }

  tab.finger_up()
  expect swipe(tab, [(0.0, -90.0)])
  tab.press_in("Time of day", "home")
  expect time_shown(tab) == "08:00:00"
  expect swipe(tab, [(0.0, 90.0)])
  tab.click("Time of day")
  expect "11:24" < time_shown(tab) < "11:29"
}

test "two fingers on the timeline leave the time alone" {
  tab = open_on_a_phone()
  tab.finger_down("Time of day", 100.0, 40.0)
  tab.finger_down("Time of day", 160.0, 40.0, finger: 2)
  tab.finger_move("Time of day", 240.0, 40.0, finger: 2)
  for finger in [2, 1] { tab.finger_up(finger: finger) }
  expect time_shown(tab) == "11:05:00"
}
