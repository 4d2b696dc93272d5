// Nothing on the plan hides the selected tile once it's down.
import test_tabs { BoundingBox, BrowserTab, css }
import ./helpers { explain, go_to, laptop, number_in, open_job, time_shown, watch }
import ./rules/job { Job }
import ./sample_jobs { largest_room, sliver_job }

with test_tabs

// The tile and any tag have no marker on them, and its tiler's is within a marker's width of it.
fn expect_marker_beside(tab: BrowserTab, tile: Str, tiler: Str) {
  parts = tab.bounding_boxes(css(".drawing [data-tile={tile}]"))
  markers = tab.bounding_boxes(css(".marker"))
  expect markers.size == 2 and not markers.any(marker => parts.any(part => part.overlaps(marker)))
  near = tab.bounding_box(css(".marker[data-name={tiler}]"))
  (x, y, width, height) = (near.x, near.y, near.width, near.height)
  reach = BoundingBox { x: x - width, y: y - height, width: 3.0 * width, height: 3.0 * height }
  expect parts.any(part => part.overlaps(reach))
}

test "watching D11 in the largest room ends with Marta's marker beside it" {
  tab = open_job(largest_room, window: laptop)
  tab.press("n")
  watch(tab)
  expect time_shown(tab) == "08:32:49"
  expect tab.is_visible(css(".doubtful[data-tile=D11] path.mark"))
  expect_marker_beside(tab, "D11", "Marta")
}

test "watching a sliver ends with Dev's marker clear of its tag" {
  tab = open_job(sliver_job, window: laptop)
  explain(tab, "D16")
  watch(tab)
  expect time_shown(tab) == "09:05:51" and tab.is_visible(css("[data-tile=D16] .sliver-tag"))
  expect_marker_beside(tab, "D16", "Dev")
}

test "H13's ring is in full view, with the markers in the same places after a skip" {
  set_time_limit(120s)
  tab = open_job(Job {}, window: laptop)
  explain(tab, "H13")
  watch(tab)
  expect time_shown(tab) == "11:48:34" and tab.is_visible(css("[data-tile=H13] circle.mark"))
  expect_marker_beside(tab, "H13", "Dev")
  places = tab.bounding_boxes(css(".marker"))
  tab.click("Start of the day")
  go_to(tab, 11, 48, seconds: 34)
  expect tab.bounding_boxes(css(".marker")) == places
}

// The left, top, right and bottom of a rectangle, in the room's millimeters.
fn edges_of(tab: BrowserTab, target: Str) -> (F64, F64, F64, F64) {
  (x, y) = (number_in(tab, target, "x"), number_in(tab, target, "y"))
  (x, y, x + number_in(tab, target, "width"), y + number_in(tab, target, "height"))
}

test "the outline goes round the selected tile and any tag, and covers none of either" {
  set_time_limit(120s)
  job = each(largest_room, Job { width_cm: 601, depth_cm: 441 }, Job { width_cm: 300, tile_cm: 60 })
  tab = open_job(Job { ..job, patch_limit_minutes: 10 }, window: laptop)
  for _ in 0..12 {
    tab.press("p")
    tab.click("End of the day")
    tile = tab.texts(css("#story h2"))[0].replace("Tile ", "")
    (left, top, right, bottom) = edges_of(tab, css(".selection"))
    for part in [".tile[data-tile={tile}]", "[data-tile={tile}] .sliver-tag"] {
      if tab.count(css(part)) == 0 { continue }
      red = edges_of(tab, css(part))
      gaps = [red.0 - left, red.1 - top, right - red.2, bottom - red.3]
      expect gaps.all(gap => gap > 0.0)
      expect gaps.all(gap => gap >= number_in(tab, css(".selection"), "stroke-width") / 2.0)
    }
  }
}
