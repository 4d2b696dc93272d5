// A zoomed plan moves to show the tile that's selected or watched.
import test_tabs { BoundingBox, BrowserTab, css, role }
import ./helpers { explain, is_inside, open_job }
import ./rules/job { Job }

with test_tabs

fn frame_of(tab: BrowserTab) -> BoundingBox { tab.bounding_box(role(:group, "Floor plan")) }

// Where the plan is in its frame, and how large.
fn view_of(tab: BrowserTab) -> List<F64> {
  (plan, frame) = (tab.bounding_box(css(".drawing")), frame_of(tab))
  [plan.x - frame.x, plan.y - frame.y, plan.width, plan.height].map(it => it.round())
}

fn is_framed(tab: BrowserTab) -> Bool {
  is_inside(tab.bounding_box(css(".selection")), frame_of(tab))
}

test "a zoomed plan follows N, W and the table, and can be dragged away" {
  set_time_limit(120s)
  tab = open_job(Job {}, (1366, 768))
  tab.click("Zoom in")
  size = view_of(tab)[2..]
  tab.press("n")
  expect is_framed(tab) and view_of(tab)[2..] == size

  tab.point_at(role(:group, "Floor plan"), 100.0, 400.0)
  tab.pointer_down()
  for y in [300.0, 20.0] { tab.point_at(role(:group, "Floor plan"), 100.0, y) }
  tab.pointer_up()
  expect not is_framed(tab)
  tab.press("w")
  expect is_framed(tab)

  explain(tab, "K4")
  expect is_framed(tab) and view_of(tab)[2..] == size
  before = view_of(tab)
  explain(tab, "K4")
  expect view_of(tab) == before
}
