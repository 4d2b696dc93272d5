// A zoomed plan moves to show the tile that's selected or watched.
import test_tabs { BoundingBox, BrowserTab, css, role }
import ./helpers { explain, is_inside, laptop, open_job, phone, shrunk }
import ./rules/crew
import ./rules/job { Job, WhatIf }
import ./sample_jobs { hopeless_job }

with test_tabs

fn frame_of(tab: BrowserTab) -> BoundingBox { tab.bounding_box(role(:group, "Floor plan")) }

// Where the plan is in its frame, and how large.
fn view_of(tab: BrowserTab) -> List<F64> {
  (plan, frame) = (tab.bounding_box(css(".drawing")), frame_of(tab))
  [plan.x - frame.x, plan.y - frame.y, plan.width, plan.height].map(it => it.round())
}

fn is_framed(tab: BrowserTab) -> Bool {
  is_inside(tab.bounding_box(css(".selection")), frame_of(tab))
}

test "a zoomed plan follows N, W and the table, and can be dragged away" {
  set_time_limit(120s)
  tab = open_job(Job {}, window: laptop)
  tab.click("Zoom in")
  size = view_of(tab)[2..]
  tab.press("n")
  expect is_framed(tab) and view_of(tab)[2..] == size

  tab.point_at(role(:group, "Floor plan"), 100.0, 400.0)
  tab.pointer_down()
  for y in [300.0, 20.0] { tab.point_at(role(:group, "Floor plan"), 100.0, y) }
  tab.pointer_up()
  expect not is_framed(tab)
  tab.press("w")
  expect is_framed(tab)

  explain(tab, "K4")
  expect is_framed(tab) and view_of(tab)[2..] == size
  before = view_of(tab)
  explain(tab, "K4")
  expect view_of(tab) == before
}

// The tile has to be down. A tile that's `inset` pixels from every edge is surely in the frame.
fn has_in_frame(tab: BrowserTab, tile: Str, inset: F64 = 0.0) -> Bool {
  inner = shrunk(frame_of(tab), inset)
  tab.bounding_boxes(css(".drawing [data-tile={tile}]")).all(part => is_inside(part, inner))
}

test "at any zoom, the plan moves just when it must to show all of a tile and its tag" {
  set_time_limit(240s)
  window = each(laptop, (1093, 614), phone)
  (width_cm, depth_cm, tile_cm) = each((300, 200, 60), (421, 361, 60))

  // Three tilers take turns, so the next tile is seldom close to the last.
  job = Job { ..hopeless_job(3), width_cm, depth_cm, tile_cm }
  today = crew.work(job, WhatIf {})
  tiles = today.closing.flagged().map(laid => today.floor.tiles[laid.tile].name())
  tab = open_job(job, window: window)
  var index = tiles.size, moves = 0
  for _ in 0..2 {
    tab.click("Zoom in")
    for _ in 0..6 {
      index -= 1
      tab.press_in("Time of day", "end")
      (before, was_in_frame) = (view_of(tab), has_in_frame(tab, tiles[index], inset: 2.0))
      tab.press("p")
      tab.press_in("Time of day", "end")
      after = view_of(tab)
      expect has_in_frame(tab, tiles[index]) and after[2..] == before[2..]
      if was_in_frame { expect after == before }
      if after != before { moves += 1 }
    }
  }

  expect moves >= 4
}

test "a press on a tile that's half out of the frame brings in the rest" {
  tab = open_job(Job {}, window: laptop)
  tab.click("End of the day")
  tab.click("Zoom in")
  expect not has_in_frame(tab, "B11")
  tile = tab.bounding_box("Doubtful tile B11")
  tab.point_at("Doubtful tile B11", tile.width / 2.0, tile.height - 2.0)
  tab.pointer_down()
  tab.pointer_up()
  expect tab.texts(css("#story h2")) == ["Tile B11"] and is_framed(tab)
}

test "the zoom buttons are outside the frame, so they hide no tile that's in it" {
  set_time_limit(120s)
  tab = open_job(Job {}, window: laptop, has_touch: each(false, true))
  for (width, height) in [(1366, 768), (768, 600), (768, 1024), (719, 600), (390, 844)] {
    tab.resize(width, height)
    expect not tab.bounding_boxes(css(".plan button")).any(it => it.overlaps(frame_of(tab)))
  }
}
