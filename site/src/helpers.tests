import test_tabs { BrowserTab, css }

pub fn time_shown(tab: BrowserTab) -> Text { tab.texts(css(".controls time"))[0] }
