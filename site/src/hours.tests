// The times of day that the form takes.
import test_tabs { BrowserTab, css, open_tab }
import ./helpers { go_to }

with test_tabs

fn save_with(entries: [(Str, Str)]) -> BrowserTab {
  tab = open_tab("/")
  tab.click("Change them")
  for (field, text) in entries { tab.type(field, text) }
  tab.click("Save")
  tab
}

fn ending(tab: BrowserTab) -> Text { tab.texts(css(".ending b")).join(", ") }

test "coffee comes before lunch if they fall due together, and after it if it's due later" {
  (due, first, second) = each(("12:00", "Coffee", "Lunch"), ("12:01", "Lunch", "Coffee"))
  tab = save_with([("Coffee due", due)])
  expect ending(tab) == "42 tiles, 4.6 kg, 14:48"
  go_to(tab, 12, 45)
  later = if first == "Coffee" { "12:18" } else { "12:43" }
  expect tab.texts(css(".diary li")).filter(it => it.contains("Marta"))[..2]
    == ["{later} Marta: {second} break", "12:03 Marta: {first} break"]
}

test "each stop's time is saved as that stop's" {
  (field, key) = each(
    ("Phone call due", "phone_due"),
    ("Coffee due", "coffee_due"),
    ("Delivery due", "delivery_due"),
    ("Lunch due", "lunch_due"),
  )
  saved = save_with([(field, "20:00")]).stored(:local, "job")
  expect saved?.contains("\"{key}\":\"20:00\"") == true
}

test "a stop's time that's out of range is refused" {
  tab = save_with([("Lunch due", each("04:59", "20:01"))])
  expect tab.is_visible("Use 05:00 to 20:00.") and tab.stored(:local, "job") is none
}

test "a stop has to be due after the start, unless its length is 0" {
  (stop, subject) = each(
    ("Phone call", "The phone call"),
    ("Coffee", "Coffee"),
    ("Delivery", "The delivery"),
    ("Lunch", "Lunch"),
  )
  tab = save_with([("{stop} due", "08:00")])
  expect tab.is_visible("{subject} has to be due after the start, or last 0 min.")
  expect tab.stored(:local, "job") is none
  if each(false, true) { tab.type("{stop} due", "08:01") } else { tab.type("{stop}, min", "0") }
  tab.click("Save")
  expect tab.count(css("dialog")) == 0 and tab.stored(:local, "job") is not none
}
