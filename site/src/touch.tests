// A finger can scroll the page from the timeline, or set the time on it.
import test_tabs { BrowserTab, css }
import ./helpers { open_job, time_shown }
import ./rules/job { Job }

with test_tabs

fn open_on_a_phone() -> BrowserTab {
  tab = open_job(Job {}, (390, 844), has_touch: true)
  tab.focus("Time of day")
  tab
}

// The finger goes down at the left of the timeline, and then to each of these offsets from there.
// It gives whether the page scrolled.
fn swipe(tab: BrowserTab, path: [(F64, F64)]) -> Bool {
  before = tab.bounding_box(css("main")).y
  tab.finger_down("Time of day", 40.0, 40.0)
  for (right, down) in path { tab.finger_move("Time of day", 40.0 + right, 40.0 + down) }
  tab.finger_up()
  tab.bounding_box(css("main")).y != before
}

test "a swipe up or down the timeline only scrolls, and a tap or a drag sets the time" {
  tab = open_on_a_phone()
  for down in [-120.0, 120.0] {
    expect swipe(tab, [(0.0, down)]) and time_shown(tab) == "11:05:00"
  }

  expect not swipe(tab, [])
  tapped = time_shown(tab)
  expect "08:45" < tapped < "09:10"
  expect not swipe(tab, [(60.0, 0.0)]) and "10:10" < time_shown(tab) < "10:35"
}
