import test_tabs { BrowserTab, css }

pub fn time_shown(tab: BrowserTab) -> Text { tab.texts(css(".controls time"))[0] }

pub fn attributes(tab: BrowserTab, selector: Str, names: [Str]) -> List<Text> {
  names.map(name => tab.attribute(css(selector), name) else "")
}

pub fn go_to(tab: BrowserTab, hours: Int, minutes: Int) {
  tab.click("Start of the day")
  for _ in 0..((hours - 8) * 60 + minutes) / 10 { tab.click("Forward 10 minutes") }
}
