// The prices that the form takes, and what they make a day cost.
import test_tabs { BrowserTab, css, open_tab }
import ./helpers { go_to, load, open_and_save, save_in_form, saved_text, time_shown }

with test_tabs

const hour = "A tiler’s hour, $"
const kilo = "A kilo of mortar, $"
const lifting = "Lifting a tile at risk, $"

fn prices_in_form(tab: BrowserTab) -> List<Text> {
  tab.click("Change them")
  [hour, kilo, lifting].map(field => tab.value(field))
}

test "the example and a job that was saved without prices have the first prices" {
  tab = open_tab("/")
  if each(false, true) {
    load(tab, `{"width_cm":500}`)
    expect tab.texts(css(".drawing .length"))[0] == "5.00 m"
  }

  expect prices_in_form(tab) == ["40", "1.20", "25"] and tab.is_visible("Illustrative prices")
}

test "prices at either end of their ranges are kept after a reload" {
  (first, second, third) = each(("0", "0.00", "0"), ("200", "20.00", "500"))
  tab = open_and_save([(hour, first), (kilo, second), (lifting, third)])
  tab.reload()
  expect prices_in_form(tab) == [first, second, third]
}

test "any other price is refused with a reason, and nothing is saved" {
  (field, text, reason) = each(
    (hour, "201", "Use $0 to $200, in whole dollars."),
    (hour, "40.50", "Enter a whole number."),
    (kilo, "1.255", "Enter a plain number such as 1.50, with at most 2 decimal places."),
    (kilo, "20.01", "Use $0 to $20, to the cent."),
    (kilo, "", "This is required."),
    (lifting, "-1", "Use $0 to $500, in whole dollars."),
    (lifting, "501", "Use $0 to $500, in whole dollars."),
  )
  tab = open_and_save([(field, text)])
  expect tab.texts(css(".field-error")) == [reason] and saved_text(tab) is none
}

test "the cost goes by the prices that were saved" {
  tab = open_and_save([(kilo, "1.25")])
  tab.click("Watch the clocks")
  expect tab.texts(css(".ending b"))[3] == "$638"
}

// The button and the cost of each replay that's marked.
fn cheapest(tab: BrowserTab) -> List<Text> {
  var marked = List<Text>()
  for number in 0..16 {
    twin = "article:nth-of-type({number / 2 + 1}) .twin:nth-of-type({number % 2 + 1})"
    if tab.count(css("{twin} .cheapest")) == 0 { continue }
    marked.push("{tab.name_of(css("{twin} button"))}, {tab.texts(css("{twin} b"))[3]}")
  }

  marked
}

test "the cheapest replay at each temperature is marked, and no other" {
  tab = open_tab("/")
  expect cheapest(tab) == [
    "Play: Cuts beforehand at 20 °C, watched, $589",
    "Play: Both precautions at 30 °C, watched, $624",
  ]

  expect tab.texts(css(".twin:has(.cheapest) :is(b, .cheapest)")) == [
    "0 tiles", "7.6 kg", "14:39", "$589", "Cheapest at 20 °C",
    "0 tiles", "24.6 kg", "14:38", "$624", "Cheapest at 30 °C",
  ]
}

test "when everything is free, all sixteen tie" {
  expect cheapest(open_and_save([(hour, "0"), (kilo, "0"), (lifting, "0")])).size == 16
}

test "a change of prices alone keeps the time and the story, even if it can't be stored" {
  is_full = each(false, true)
  tab = open_tab("/")
  tab.set_storage_full(is_full)
  tab.click("Doubtful tile C8")
  save_in_form(tab, [(lifting, "0")])
  expect time_shown(tab) == "08:12:00" and tab.texts(css("#story h2")) == ["Tile C8"]
  expect tab.texts(css(".ending b")) == ["31 tiles", "3.6 kg", "14:52", "$588"]
  expect cheapest(tab) == [
    "Play: Cuts beforehand at 20 °C, $578",
    "Play: Both precautions at 20 °C, $578",
    "Play: Cuts beforehand at 30 °C, $589",
  ]

  tab.reload()
  expect prices_in_form(tab)[2] == if is_full { "25" } else { "0" }
}

test "another tab's prices keep this one's time and story, but its other changes don't" {
  tab = open_tab("/")
  tab.click("Doubtful tile C8")
  other = open_and_save([(lifting, "0")])
  expect time_shown(tab) == "08:12:00" and tab.texts(css("#story h2")) == ["Tile C8"]
  expect tab.texts(css(".ending b"))[3] == "$588"
  _ = open_and_save([(lifting, "1"), ("Bucket, kg", "20")])
  expect time_shown(tab) == "08:00:00" and tab.count(css("#story")) == 0
  go_to(tab, 9, 0)
  save_in_form(other, [(hour, "50")])
  expect time_shown(tab) == "09:00:00"
}

test "a saved job plays on through a change of prices" {
  tab = open_and_save([("Bucket, kg", "20")])
  tab.reload()
  tab.click("Play")
  save_in_form(tab, [(kilo, "2")])
  expect tab.is_visible("Pause") and time_shown(tab) >= "11:05"
}
