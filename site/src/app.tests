import test_tabs { css, open_tab, wait }
import ./helpers { time_shown }

with test_tabs

test "the floor is bare at the start, and tiled at the end" {
  tab = open_tab("/")
  tab.click("Start of the day")
  expect time_shown(tab) == "08:00:00"
  expect tab.count(css(".drawing .tile, .drawing .mortar")) == 0
  expect tab.texts(css(".drawing .length")) == ["6.30 m", "4.60 m"]
  tab.click("End of the day")
  expect tab.count(css(".drawing .tile")) == 179 and tab.count(css(".drawing .mortar")) == 0
  corner = css(".tile[data-tile=L16]")
  expect ["x", "y", "width", "height"].map(name => tab.attribute(corner, name) else "")
    == ["6000", "4400", "300", "200"]
}

test "skipping stops at both ends of the day" {
  tab = open_tab("/")
  tab.click("Forward 10 minutes")
  expect time_shown(tab) == "11:15:00"
  tab.click("Start of the day")
  tab.click("Back 10 minutes")
  tab.click("Forward 10 minutes")
  expect time_shown(tab) == "08:10:00"
  tab.click("End of the day")
  finish = time_shown(tab)
  tab.click("Forward 10 minutes")
  expect time_shown(tab) == finish
}

test "the day plays at the chosen speed, and stays where it's paused" {
  tab = open_tab("/")
  tab.type("Speed", "slow")
  tab.click("Play")
  wait(3500ms)
  tab.click("Pause")
  wait(5s)
  expect time_shown(tab).starts_with("11:08:")
}

test "playing stops at the end, and can start over" {
  tab = open_tab("/")
  tab.click("End of the day")
  finish = time_shown(tab)
  tab.click("Back 10 minutes")
  tab.click("Play")
  wait(4s)
  expect time_shown(tab) == finish
  tab.click("Replay")
  tab.click("Forward 10 minutes")
  expect time_shown(tab).starts_with("08:1") and tab.is_visible("Pause")
}

test "an arrow key moves the slider by a minute" {
  tab = open_tab("/")
  tab.press_in("Time of day", "right")
  expect time_shown(tab) == "11:06:00"
}

test "the timeline's line goes where it's pressed, from either direction" {
  tab = open_tab("/")
  tab.resize(1440, 1000)
  track = tab.bounding_box(css(".track"))
  for from in ["Start of the day", "End of the day"] {
    tab.click(from)
    tab.point_at("Time of day", track.width / 4.0, 20.0)
    tab.pointer_down()
    tab.pointer_up()

    // A quarter of the way from 08:00:00 to 14:52:37 is 09:43:09, and a pixel is 19 seconds.
    expect "09:42:45" < time_shown(tab) < "09:43:30"
    expect (tab.bounding_box(css(".future")).x - track.x - track.width / 4.0).abs() < 1.5
  }
}

test "the mouse drags the time along the timeline, even once it has strayed off it" {
  tab = open_tab("/")
  tab.resize(1440, 1000)
  width = tab.bounding_box(css(".track")).width
  tab.point_at("Time of day", width / 2.0, 20.0)
  tab.pointer_down()
  tab.point_at("Time of day", width / 4.0, -60.0)
  expect "09:42:45" < time_shown(tab) < "09:43:30"
  tab.pointer_up()
  tab.point_at("Time of day", width / 2.0, 20.0)
  expect "09:42:45" < time_shown(tab) < "09:43:30"
}

test "How it works says when the clocks start" {
  tab = open_tab("/")
  tab.click("How it works")
  expect tab.has_text(css(".help"), "when the mixing ends, and a patch’s when the spreading ends")
  expect tab.has_text(css(".help"), "the mortar spread first is a little older than its clock")
}

test "How it works explains watching, hurrying and the cost" {
  tab = open_tab("/")
  tab.click("How it works")
  expect tab.has_text(css(".help"), "their laying time plus 20% for a tile")
  expect tab.has_text(css(".help"), "hurry it down instead in three quarters of their laying time")
  expect tab.has_text(css(".help"), "A day costs its wages, mortar and lifting.")
  expect tab.has_text(css(".help"), "not every tile at risk really comes loose")
}
