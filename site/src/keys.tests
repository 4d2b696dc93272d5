// The keyboard shortcuts.
import test_tabs { css, open_tab, wait }
import ./helpers { open_job, time_shown }
import ./rules/job { Job }

with test_tabs

test "the keys skip, play and step through the doubtful tiles" {
  tab = open_tab("/")
  for key in ["l", "l", "j"] { tab.press(key) }
  expect time_shown(tab) == "11:15:00"
  tab.press("k")
  expect tab.is_visible("Pause")
  titles = ["n", "n", "p", "p", "n"].map(key => {
    tab.press(key)
    tab.texts(css("#story h2"))[0]
  })

  expect titles == ["Tile A11", "Tile B7", "Tile A11", "Tile L13", "Tile A11"]
  tab.press("w")
  wait(6s)
  expect time_shown(tab) == "08:32:30"
  tab.press("escape")
  expect tab.count(css("#story")) == 0
}

test "keys that are pressed in a dialog leave the replay alone" {
  tab = open_tab("/")
  tab.click(each("Change them", "How it works"))
  tab.press("l")
  tab.press("escape")
  expect time_shown(tab) == "11:05:00" and tab.count(css("dialog")) == 0
}

test "a day with nothing at risk says so, and has no tile to step to" {
  tab = open_job(Job { bucket_limit_minutes: 300, patch_limit_minutes: 60 })
  tab.press("n")
  expect tab.is_visible("Every tile goes down in time on this day.")
  expect tab.is_visible("No tile is at risk on this day.")
}

test "the key L skips forward while Speed has the focus" {
  tab = open_tab("/")
  tab.press_in("Speed", "l")
  expect time_shown(tab) == "11:15:00" and tab.value("Speed") == "steady"
}

test "the shortcuts work wherever Tab can take the focus" {
  set_time_limit(120s)
  tab = open_tab("/")
  tab.focus("Change them")
  var dead_at = List<Text>()
  while not tab.is_focused("Next page") {
    tab.press("tab")

    // A skip would change the diary, and could take away the entry that has the focus.
    tab.press("k")
    if tab.texts(css(".play")) != ["Pause"] { dead_at.push(tab.name_of(css(":focus"))) }
    tab.press("k")
  }

  expect dead_at == []
}

test "the speed can still be set by keyboard" {
  tab = open_tab("/")
  speeds = ["down", "home", "4"].map(key => {
    tab.press_in("Speed", key)
    tab.value("Speed")
  })

  expect speeds == ["fast", "slow", "steady"] and time_shown(tab) == "11:05:00"
}

test "a name can be typed with the letters of the shortcuts" {
  tab = open_tab("/")
  tab.click("Change them")
  tab.type("Tiler 1", "kjlnpw")
  expect tab.value("Tiler 1") == "kjlnpw" and time_shown(tab) == "11:05:00"
}
