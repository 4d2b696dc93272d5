// The prices that the form takes, and what they make a day cost.
import test_tabs { BrowserTab, css, open_tab }
import ./helpers { save_with }

with test_tabs

const hour = "A tiler’s hour, $"
const kilo = "A kilo of mortar, $"
const lifting = "Lifting a tile at risk, $"

fn prices_in_form(tab: BrowserTab) -> List<Text> {
  tab.click("Change them")
  [hour, kilo, lifting].map(field => tab.value(field))
}

test "the example and a job that was saved without prices have the first prices" {
  tab = open_tab("/")
  if each(false, true) {
    tab.store(:local, "job", `{"width_cm":500}`)
    expect tab.texts(css(".drawing .length"))[0] == "5.00 m"
  }

  expect prices_in_form(tab) == ["40", "1.20", "25"] and tab.is_visible("Illustrative prices")
}

test "prices at either end of their ranges are kept after a reload" {
  (first, second, third) = each(("0", "0.00", "0"), ("200", "20.00", "500"))
  tab = save_with([(hour, first), (kilo, second), (lifting, third)])
  tab.reload()
  expect prices_in_form(tab) == [first, second, third]
}

test "any other price is refused with a reason, and nothing is saved" {
  (field, text, reason) = each(
    (hour, "201", "Use $0 to $200, in whole dollars."),
    (hour, "40.50", "Enter a whole number."),
    (kilo, "1.255", "Enter a plain number such as 1.50, with at most 2 decimal places."),
    (kilo, "20.01", "Use $0 to $20, to the cent."),
    (kilo, "", "This is required."),
    (lifting, "-1", "Use $0 to $500, in whole dollars."),
    (lifting, "501", "Use $0 to $500, in whole dollars."),
  )
  tab = save_with([(field, text)])
  expect tab.texts(css(".field-error")) == [reason] and tab.stored(:local, "job") is none
}

test "the cost goes by the prices that were saved" {
  tab = save_with([(kilo, "1.25")])
  tab.click("Watch the clocks")
  expect tab.texts(css(".ending b"))[3] == "$662"
}
