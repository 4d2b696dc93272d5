// The floor plan: its tiles and their marks, its labels, and the selected tile's outline.
import test_tabs { BrowserTab, css, open_tab }
import ./helpers { laptop, number_in, open_job, save_from_another_tab, time_shown }
import ./rules/floor { Room }
import ./rules/job { Job }
import ./sample_jobs { largest_room, smallest_room }

with test_tabs

test "the floor is bare at the start, and tiled at the end" {
  tab = open_tab("/")
  tab.click("Start of the day")
  expect time_shown(tab) == "08:00:00"
  expect tab.count(css(".drawing .tile, .drawing .mortar")) == 0
  expect tab.texts(css(".drawing .length")) == ["6.30 m", "4.60 m"]
  tab.click("End of the day")
  expect tab.count(css(".drawing .tile")) == 179 and tab.count(css(".drawing .mortar")) == 0
  corner = css(".tile[data-tile=L16]")
  expect ["x", "y", "width", "height"].map(name => tab.attribute(corner, name) else "")
    == ["6000", "4400", "300", "200"]
}

test "the plan marks the clock that ran out, unless the risk is hidden" {
  tab = open_tab("/")
  tab.click("End of the day")
  expect tab.texts(css(".counts dd")) == ["179 of 179", "31"]
  expect tab.texts(css(".doing")) == ["Finished", "Finished"]
  expect tab.count(css(".drawing .flagged")) == 31
  marks = ["B6", "B7", "H13"].map(name => {
    (
      tab.count(css("[data-tile={name}] path.mark")),
      tab.count(css("[data-tile={name}] circle.mark")),
    )
  })

  expect marks == [(0, 0), (1, 0), (0, 1)]
  tab.click("Show risk")
  expect tab.count(css(".drawing .flagged")) == 0 and tab.count(css(".drawing .tile")) == 179
}

test "the number of a narrow last column isn't out in the yard" {
  tab = open_job(Job { ..smallest_room, width_cm: 305 })

  // The right wall is at 856 on the sheet.
  expect number_in(tab, css(".grid-name", text: "6"), "x") <= 856.0
}

test "each column's number and each row's letter is in line with its tiles" {
  set_time_limit(120s)
  tile_cm = each(30, 47, 60)
  leftover = each(0, 1, tile_cm / 3, tile_cm - 1)
  job = Job { tile_cm, width_cm: 10 * tile_cm + leftover, depth_cm: 8 * tile_cm - leftover }
  tab = open_job(job)
  squares = tab.bounding_boxes(css(".chalk"))
  (names, labels) = (tab.texts(css(".grid-name")), tab.bounding_boxes(css(".grid-name")))
  for i, tile in job.floor().tiles {
    letter = labels[names.find(tile.name()[..1]) else panic("a row has no letter")]
    number = labels[names.find(tile.name()[1..]) else panic("a column has no number")]
    expect 0.0 <= number.x + number.width / 2.0 - squares[i].x <= squares[i].width
    expect 0.0 <= letter.y + letter.height / 2.0 - squares[i].y <= squares[i].height
  }
}

test "each fixture's name keeps within its fixture, in a room of any shape" {
  set_time_limit(120s)
  room = Room.all[each(0..Room.all.size)]
  tab = open_tab("/")
  for (width_cm, depth_cm) in [(300, 600), (400, 600), (500, 600), (800, 600), (800, 200)] {
    save_from_another_tab(tab, Job { room, width_cm, depth_cm, tile_cm: 60 })
    fixtures = tab.bounding_boxes(css(".fixture"))
    for i, name in tab.bounding_boxes(css(".fixture-name")) {
      expect 0.0 <= name.x - fixtures[i].x <= fixtures[i].width - name.width
      expect 0.0 <= name.y - fixtures[i].y <= fixtures[i].height - name.height
    }
  }
}

// The left, top, right and bottom of a rectangle, in the room's millimeters.
fn edges_of(tab: BrowserTab, target: Str) -> (F64, F64, F64, F64) {
  (x, y) = (number_in(tab, target, "x"), number_in(tab, target, "y"))
  (x, y, x + number_in(tab, target, "width"), y + number_in(tab, target, "height"))
}

test "the outline goes round the selected tile and any tag, and covers none of either" {
  set_time_limit(120s)
  job = each(largest_room, Job { width_cm: 601, depth_cm: 441 }, Job { width_cm: 300, tile_cm: 60 })
  tab = open_job(Job { ..job, patch_limit_minutes: 10 }, window: laptop)
  for _ in 0..12 {
    tab.press("p")
    tab.click("End of the day")
    tile = tab.texts(css("#story h2"))[0].replace("Tile ", "")
    (left, top, right, bottom) = edges_of(tab, css(".selection"))
    for part in [".tile[data-tile={tile}]", "[data-tile={tile}] .sliver-tag"] {
      if tab.count(css(part)) == 0 { continue }
      red = edges_of(tab, css(part))
      gaps = [red.0 - left, red.1 - top, right - red.2, bottom - red.3]
      expect gaps.all(gap => gap > 0.0)
      expect gaps.all(gap => gap >= number_in(tab, css(".selection"), "stroke-width") / 2.0)
    }
  }
}
