// The commands that change the replay, and then bring what matters into view. Each moves the page
// and the plan once, and doesn't follow afterward.
import ./replay
import ./rules/job { WhatIf }

// The views give these ids to the parts of the page that are scrolled to.
pub const top_id = "top"
pub const story_id = "story"
pub const plan_id = "floor-plan"
pub const crew_id = "tilers"
pub const time_id = "time-of-day"

pub fn tiler_id(tiler: Size) -> HtmlName { "tiler-{tiler}" }

// Each time that this goes up, a zoomed plan brings the selected tile into its frame. It's a count
// so that the same tile can be asked for again.
pub var framing_requests = 0

pub fn select(tile: Size) {
  replay.select(tile)
  finding = replay.finding else return

  // The tile hasn't been laid at the time of its delay, so it can't keep the focus.
  Window.focus(story_id)
  show_tile_and_clocks(finding.tiler)
  Window.scroll_into_view(story_id)
}

pub fn select_neighbor(step: Int) { select(replay.neighbor(step) else return) }

pub fn watch() {
  finding = replay.finding else return
  replay.watch_finding()
  show_tile_and_clocks(finding.tiler)
}

pub fn play_from_start(what_if: WhatIf) {
  replay.play_from_start(what_if)
  Window.scroll_to(top_id)
}

fn show_tile_and_clocks(tiler: Size) {
  @framing_requests += 1

  // Each scroll goes only as far as it has to, so if the window can't hold them all, the last wins.
  for id in [time_id, crew_id, "{tiler_id(tiler)}", plan_id] { Window.scroll_into_view(id) }
}
