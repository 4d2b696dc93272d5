import test_tabs { BrowserTab, css, open_tab }

pub fn time_shown(tab: BrowserTab) -> Text { tab.texts(css(".controls time"))[0] }

pub fn attributes(tab: BrowserTab, selector: Str, names: [Str]) -> List<Text> {
  names.map(name => tab.attribute(css(selector), name) else "")
}

pub fn go_to(tab: BrowserTab, hours: Int, minutes: Int, seconds: Int = 0) {
  tab.type("Time of day", "{hours * 3600 + minutes * 60 + seconds}")
}

pub fn save_with(entries: [(Str, Str)]) -> BrowserTab {
  tab = open_tab("/")
  tab.click("Change them")
  for (field, text) in entries { tab.type(field, text) }
  tab.click("Save")
  tab
}
