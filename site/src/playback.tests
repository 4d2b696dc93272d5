// Playing, pausing and skipping, by the buttons.
import test_tabs { open_tab, wait }
import ./helpers { time_shown }

with test_tabs

test "skipping stops at both ends of the day" {
  tab = open_tab("/")
  tab.click("Forward 10 minutes")
  expect time_shown(tab) == "11:15:00"
  tab.click("Start of the day")
  tab.click("Back 10 minutes")
  tab.click("Forward 10 minutes")
  expect time_shown(tab) == "08:10:00"
  tab.click("End of the day")
  finish = time_shown(tab)
  tab.click("Forward 10 minutes")
  expect time_shown(tab) == finish
}

test "the day plays at the chosen speed, and stays where it's paused" {
  tab = open_tab("/")
  tab.type("Speed", "slow")
  tab.click("Play")
  wait(3500ms)
  tab.click("Pause")
  wait(5s)
  expect time_shown(tab).starts_with("11:08:")
}

test "playing stops at the end, and can start over" {
  tab = open_tab("/")
  tab.click("End of the day")
  finish = time_shown(tab)
  tab.click("Back 10 minutes")
  tab.click("Play")
  wait(4s)
  expect time_shown(tab) == finish
  tab.click("Replay")
  tab.click("Forward 10 minutes")
  expect time_shown(tab).starts_with("08:1") and tab.is_visible("Pause")
}
