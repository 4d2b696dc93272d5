// The start of the day and the times of the stops, as they're set in the form.
import test_tabs { BrowserTab, css, open_blank_tab, open_tab }
import ./helpers { attributes, go_to, load, open_and_save, open_job, saved_text, time_shown }
import ./rules/job { Job, at }
import ./sample_jobs { smallest_room }

with test_tabs

fn ending(tab: BrowserTab) -> Text { tab.texts(css(".ending b"))[..3].join(", ") }

test "coffee comes before lunch if they fall due together, and after it if it's due later" {
  (due, first, second) = each(("12:00", "Coffee", "Lunch"), ("12:01", "Lunch", "Coffee"))
  tab = open_and_save([("Coffee due", due)])
  expect ending(tab) == "42 tiles, 4.6 kg, 14:48"
  go_to(tab, 12, 45)
  later = if first == "Coffee" { "12:18" } else { "12:43" }
  expect tab.texts(css(".diary li")).filter(it => it.contains("Marta"))[..2]
    == ["{later} Marta: {second} break", "12:03 Marta: {first} break"]
}

test "each stop's time is saved as that stop's" {
  (field, key) = each(
    ("Phone call due", "phone_due"),
    ("Coffee due", "coffee_due"),
    ("Delivery due", "delivery_due"),
    ("Lunch due", "lunch_due"),
  )
  saved = saved_text(open_and_save([(field, "20:00")]))
  expect saved?.contains("\"{key}\":\"20:00\"") == true
}

test "a stop's time that's out of range is refused" {
  tab = open_and_save([("Lunch due", each("04:59", "20:01"))])
  expect tab.is_visible("Use 05:00 to 20:00.") and saved_text(tab) is none
}

test "a stop has to be due after the start, unless its length is 0" {
  (stop, subject) = each(
    ("Phone call", "The phone call"),
    ("Coffee", "Coffee"),
    ("Delivery", "The delivery"),
    ("Lunch", "Lunch"),
  )
  tab = open_and_save([("{stop} due", "08:00")])
  expect tab.is_visible("{subject} has to be due after the start, or last 0 min.")
  expect saved_text(tab) is none
  if each(false, true) { tab.type("{stop} due", "08:01") } else { tab.type("{stop}, min", "0") }
  tab.click("Save")
  expect tab.count(css("dialog")) == 0 and saved_text(tab) is not none
}

test "a day that's moved whole ends as it did, and opens, starts and replays from its own start" {
  tab = open_and_save([
    ("Day starts", "06:30"),
    ("Phone call due", "07:40"),
    ("Coffee due", "08:30"),
    ("Delivery due", "09:20"),
    ("Lunch due", "10:30"),
  ])

  expect ending(tab) == "31 tiles, 3.6 kg, 13:22" and time_shown(tab) == "06:30:00"
  expect tab.value("Time of day") == "23400" and tab.attribute("Time of day", "min") == "23400"
  expect attributes(tab, ".lane:first-child", ["viewBox"]) == ["23400 -165 24757 215"]
  expect tab.texts(css(".hours span")).join(" ") == "07:00 08:00 09:00 10:00 11:00 12:00 13:00"
  tab.reload()
  expect time_shown(tab) == "09:35:00"
  tab.click("Doubtful tile E2")
  expect time_shown(tab) == "07:40:27"
  for button in ["Start of the day", "Back 10 minutes"] {
    tab.click(button)
    expect time_shown(tab) == "06:30:00"
  }

  tab.click("End of the day")
  tab.click("Replay")
  expect time_shown(tab).starts_with("06:3")
}

test "a start that's moved alone meets the stops at other moments" {
  expect ending(open_and_save([("Day starts", "07:30")])) == "41 tiles, 1.6 kg, 14:01"
}

test "the day can't start as the call falls due, unless there's no call" {
  tab = open_and_save([("Day starts", "09:10")])
  expect tab.is_visible("The phone call has to be due after the start, or last 0 min.")
  expect saved_text(tab) is none
  tab.type("Phone call, min", "0")
  tab.type("Day starts", "09:30")
  tab.click("Save")
  expect ending(tab) == "32 tiles, 3.6 kg, 16:22" and time_shown(tab) == "09:30:00"
}

test "a start that's out of range is refused" {
  tab = open_and_save([("Day starts", each("04:59", "12:01"))])
  expect tab.is_visible("Use 05:00 to 12:00.") and saved_text(tab) is none
}

test "another tab's start restarts this one, and is checked against the stop that's typed here" {
  first = open_tab("/")
  first.click("Change them")
  first.type("Phone call due", "08:30")
  second = open_and_save([("Day starts", "09:00")])
  expect time_shown(first) == "09:00:00"
  saved = saved_text(second)
  for _ in 0..2 { first.click("Save") }
  expect first.is_visible("The phone call has to be due after the start, or last 0 min.")
  expect saved_text(second) == saved
}

test "a day that's over within 3 h 5 min opens at its finish" {
  tab = open_job(Job { ..smallest_room, start: at(5, 0) })
  expect tab.value("Time of day") == tab.attribute("Time of day", "max")
  expect time_shown(tab) < "08:05" and tab.is_visible("Replay")
}

const saved_without_times = """
  \{"room":"kitchen","width_cm":630,"depth_cm":460,"tile_cm":40,"crew":[
  \{"id":1,"name":"Ann","lay_seconds":100},\{"id":2,"name":"Dev","lay_seconds":115}],
  "bucket_kilos":22,"patch_tiles":9,"air":20,"bucket_limit_minutes":120,"patch_limit_minutes":20,
  "mix_minutes":8,"wash_minutes":3,"set_up_seconds":60,"spread_seconds":20,"scrape_kilo_seconds":60,
  "walk_seconds":90,"cut_seconds":50,"coffee_minutes":15,"lunch_minutes":40,"phone_minutes":14,
  "delivery_minutes":25}
  """

test "a job that was saved without times of day has the example's" {
  tab = open_blank_tab()
  load(tab, saved_without_times)
  expect tab.texts(css(".tilers h2")) == ["Ann", "Dev"]
  expect ending(tab) == "31 tiles, 3.6 kg, 14:52" and time_shown(tab) == "11:05:00"
}
