// What the page's tests share: opening a job, working the page and reading it back.
import json
import test_tabs { BoundingBox, BrowserTab, css, open_blank_tab, open_tab, wait }
import ./rules/job { Job, WhatIf }

// A window's width and height, in pixels.
pub type WindowSize = (Int, Int)

pub const laptop: WindowSize = (1366, 768)
pub const phone: WindowSize = (390, 844)

const storage_key = "job"

// Opens the page with a job that was saved earlier, and turns on the switches of `what_if`. It
// draws few frames, so that playing is quick to test.
pub fn open_job(
  job: Job,
  what_if: WhatIf = WhatIf {},
  window: WindowSize? = none,
  has_touch: Bool = false,
  browser: Str = "tab",
) -> BrowserTab {
  tab = open_blank_tab(browser: browser)
  if has_touch { tab.add_touch_screen() }
  if window is some((width, height)) { tab.resize(width, height) }
  tab.set_frame_rate(4)
  load(tab, json.encode(job))
  switch_on(tab, what_if)
  tab
}

// Loads the page with this text as its saved job. Use it for text that today's page wouldn't write.
pub fn load(tab: BrowserTab, saved: Str) {
  tab.store(:local, storage_key, saved)
  tab.visit("/")
}

// The open page hears of the job, and starts its day over.
pub fn save_from_another_tab(tab: BrowserTab, job: Job) {
  tab.store(:local, storage_key, json.encode(job))
}

pub fn saved_text(tab: BrowserTab) -> Text? { tab.stored(:local, storage_key) }

// Opens the form, types each text into its field, and presses Save.
pub fn save_in_form(tab: BrowserTab, entries: [(Text, Text)]) {
  tab.click("Change them")
  for (field, text) in entries { tab.type(field, text) }
  tab.click("Save")
}

pub fn open_and_save(entries: [(Text, Text)]) -> BrowserTab {
  tab = open_tab("/")
  save_in_form(tab, entries)
  tab
}

// The switches have to be off.
pub fn switch_on(tab: BrowserTab, what_if: WhatIf) {
  if what_if.smaller_patches { tab.click("Smaller patches") }
  if what_if.warmer_air { tab.click("Warmer air") }
  if what_if.cuts_beforehand { tab.click("Cuts beforehand") }
  if what_if.watches_clocks { tab.click("Watch the clocks") }
}

pub fn go_to(tab: BrowserTab, hours: Int, minutes: Int, seconds: Int = 0) {
  tab.type("Time of day", "{hours * 3600 + minutes * 60 + seconds}")
}

// Selects a tile in the table, from the page that the table is on or a later one.
pub fn explain(tab: BrowserTab, tile: Str) {
  while not tab.is_visible("Explain tile {tile}") { tab.click("Next page") }
  tab.click("Explain tile {tile}")
}

pub fn watch(tab: BrowserTab) {
  tab.click("Watch it happen")
  while tab.texts(css(".play")) == ["Pause"] { wait(1s) }
}

pub fn time_shown(tab: BrowserTab) -> Text { tab.texts(css(".controls time"))[0] }

pub fn attributes(tab: BrowserTab, selector: Str, names: [Str]) -> List<Text> {
  names.map(name => tab.attribute(css(selector), name) else "")
}

pub fn number_in(tab: BrowserTab, target: Str, attribute: Str) -> F64 {
  tab.attribute(target, attribute)?.to_float() else panic("{target} has no number in {attribute}")
}

// A page scrolls by whole pixels, so half of one is let off.
pub fn is_inside(inner: BoundingBox, outer: BoundingBox) -> Bool {
  -0.5 <= inner.x - outer.x <= outer.width - inner.width + 0.5
    and -0.5 <= inner.y - outer.y <= outer.height - inner.height + 0.5
}

pub fn shrunk(box: BoundingBox, margin: F64) -> BoundingBox {
  BoundingBox {
    x: box.x + margin,
    y: box.y + margin,
    width: box.width - 2.0 * margin,
    height: box.height - 2.0 * margin,
  }
}
