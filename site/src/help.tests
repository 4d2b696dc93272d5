// The dialog "How it works".
import test_tabs { css, open_tab }

with test_tabs

test "How it works says when the clocks start" {
  tab = open_tab("/")
  tab.click("How it works")
  expect tab.has_text(css(".help"), "when the mixing ends, and a patch’s when the spreading ends")
  expect tab.has_text(css(".help"), "the mortar spread first is a little older than its clock")
}

test "How it works explains watching, hurrying and the cost" {
  tab = open_tab("/")
  tab.click("How it works")
  expect tab.has_text(css(".help"), "their laying time plus 20% for a tile")
  expect tab.has_text(css(".help"), "hurry it down instead in three quarters of their laying time")
  expect tab.has_text(css(".help"), "A day costs its wages, mortar and lifting.")
  expect tab.has_text(css(".help"), "not every tile at risk really comes loose")
}
