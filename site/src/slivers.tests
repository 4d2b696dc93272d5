// A doubtful tile can be seen and pressed on the plan, however thin it is.
import test_tabs { css }
import ./helpers { WindowSize, attributes, go_to, laptop, open_job, shrunk, time_shown }
import ./rules/floor { Room }
import ./rules/job { Job }
import ./sample_jobs { hopeless_job, sliver_job }

with test_tabs

test "a doubtful sliver at the wall has a mark that leads to its delay" {
  tab = open_job(sliver_job, window: laptop)
  tab.click("End of the day")
  marks = tab.bounding_boxes(css(".drawing .doubtful"))
  expect marks.count(box => min(box.width, box.height) >= 12.0) == 29
  tab.click("Doubtful tile D16")
  expect time_shown(tab).starts_with("08:51")
  expect tab.texts(css("#story li strong")) == ["Saw trip with 4 tiles"]
}

test "a sliver's mark shows once it's laid, while the risk does, and its place is outlined" {
  tab = open_job(sliver_job)
  tab.click("Explain tile D16")

  // The line is 16 mm outside the tile, which is 400 mm long, and its tag, which is 194 mm wide.
  expect attributes(tab, ".selection", ["x", "y", "width", "height"])
    == ["5984", "1184", "226", "432"]
  go_to(tab, 9, 5, seconds: 50)
  expect not tab.is_visible("Doubtful tile D16")
  go_to(tab, 9, 5, seconds: 51)
  expect tab.is_visible("Doubtful tile D16")
  expect attributes(tab, ".drawing .sliver-tag", ["x", "y", "width", "height"])
    == ["6000", "1303", "194", "194"]
  tab.click("Show risk")
  expect tab.count(css(".drawing :is(.doubtful, .flagged, .sliver-tag)")) == 0
}

// Each cut tile that's doubtful can be pressed up to `reach` pixels from the middle of its mark,
// and lies over no other tile.
fn expect_clear_marks(job: Job, window: WindowSize, reach: F64) {
  tab = open_job(job, window: window)
  tab.click("End of the day")
  tab.hover("Show risk")
  squares = tab.bounding_boxes(css(".chalk"))
  var tried = 0
  for i, tile in job.floor().tiles {
    selector = ".doubtful[data-tile={tile.name()}]"
    if not tile.needs_cut or tab.count(css(selector)) == 0 { continue }
    (box, mark) = (tab.bounding_box(css(selector)), tab.bounding_boxes(css("{selector} .mark"))[0])
    expect mark.width >= reach
    for offset in [-reach, reach] {
      (x, y) = (mark.x + mark.width / 2.0 + offset, mark.y + mark.height / 2.0 + offset)

      // This fails if anything else is on top there.
      tab.point_at(css(selector), x - box.x, y - box.y)
    }

    // Neighbors share the line of their joint.
    inside = shrunk(box, 1.0)
    for other, square in squares { expect other == i or not inside.overlaps(square) }
    tried += 1
  }

  expect tried >= 15
}

test "every doubtful tile has a clear mark, at a wall, in a corner or at a fixture" {
  set_time_limit(480s)
  (room, width_cm, depth_cm, tile_cm) = each(
    (Room.kitchen, 601, 441, 40),
    (Room.bathroom, 301, 241, 60),
    (Room.hall, 781, 571, 30),
    (Room.hall, 301, 600, 30),
  )
  expect_clear_marks(Job { ..hopeless_job(1), room, width_cm, depth_cm, tile_cm }, laptop, 4.0)
}

test "every doubtful tile has a clear mark in a narrow window too" {
  set_time_limit(480s)
  job = Job { ..hopeless_job(1), width_cm: 781, depth_cm: 541, tile_cm: 60 }
  expect_clear_marks(job, (each(360, 730, 1120), 900), 2.0)
}

test "no tile at risk is too thin to see on a replay's card" {
  tab = open_job(sliver_job, window: laptop)
  marks = tab.bounding_boxes(css(".comparison article:first-of-type :is(.hollow, .hollow-tag)"))
  expect marks.count(box => min(box.width, box.height) >= 4.0) == 29
}
