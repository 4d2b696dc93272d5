import json
import test_tabs { BoundingBox, BrowserTab, css, open_blank_tab, open_tab, wait }
import ./rules/job { Job }

pub fn time_shown(tab: BrowserTab) -> Text { tab.texts(css(".controls time"))[0] }

pub fn attributes(tab: BrowserTab, selector: Str, names: [Str]) -> List<Text> {
  names.map(name => tab.attribute(css(selector), name) else "")
}

pub fn go_to(tab: BrowserTab, hours: Int, minutes: Int, seconds: Int = 0) {
  tab.type("Time of day", "{hours * 3600 + minutes * 60 + seconds}")
}

pub fn save_with(entries: [(Str, Str)]) -> BrowserTab {
  tab = open_tab("/")
  tab.click("Change them")
  for (field, text) in entries { tab.type(field, text) }
  tab.click("Save")
  tab
}

// It draws few frames, so that playing is quick to test.
pub fn open_job(job: Job, window: (Int, Int), has_touch: Bool = false) -> BrowserTab {
  tab = open_blank_tab()
  if has_touch { tab.add_touch_screen() }
  tab.resize(window.0, window.1)
  tab.set_frame_rate(4)
  tab.store(:local, "job", json.encode(job))
  tab.visit("/")
  tab
}

// A page scrolls by whole pixels, so half of one is let off.
pub fn is_inside(inner: BoundingBox, outer: BoundingBox) -> Bool {
  -0.5 <= inner.x - outer.x <= outer.width - inner.width + 0.5
    and -0.5 <= inner.y - outer.y <= outer.height - inner.height + 0.5
}

// Selects a tile in the table, from the page that the table is on or a later one.
pub fn explain(tab: BrowserTab, tile: Str) {
  while not tab.is_visible("Explain tile {tile}") { tab.click("Next page") }
  tab.click("Explain tile {tile}")
}

pub fn watch(tab: BrowserTab) {
  tab.click("Watch it happen")
  while tab.texts(css(".play")) == ["Pause"] { wait(1s) }
}
