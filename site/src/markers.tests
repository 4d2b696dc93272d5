// The tilers' markers: what they say, where they go, and how they make way for the selected tile.
import test_tabs { BoundingBox, BrowserTab, css, open_tab }
import ./helpers { explain, go_to, laptop, open_job, time_shown, watch }
import ./rules/job { Job, Name, Tiler }
import ./sample_jobs { largest_room, sliver_job }

with test_tabs

fn job_for(names: [Name]) -> Job {
  Job { crew: List.filled_by(names.size, id => Tiler { id, name: names[id] }) }
}

test "Marta, Mark and Mike have three different markers" {
  tab = open_job(job_for(["Marta", "Mark", "Mike"]))
  expect Set.of(tab.texts(css(".drawing .marker"))).size == 3
}

test "markers differ even if the names don't, and each stands beside its tiler's name" {
  // The last of these begins with a Cyrillic letter.
  other: Name = each("Marta", " marta", "Dev", "Марта")
  third: Name = each("Marta", "Zoë", "1")
  names: List<Name> = ["Marta", other, third]
  tab = open_job(job_for(names))
  markers = tab.texts(css(".drawing .marker"))
  expect Set.of(markers.map(it => it.replace("М", "M").lower_ascii())).size == 3
  for i, name in names {
    expect tab.texts(css(".tilers article:nth-child({i + 1}) header :is(svg, h2)"))
      == [markers[i], name.trim()]
  }
}

test "a crew keep their initials, unless those could be mixed up" {
  expect open_job(job_for(["Marta", " Dev"])).texts(css(".marker")) == ["M", "D"]
  expect open_job(job_for(["Marta", "Mike"])).texts(css(".marker")) == ["1", "2"]
}

test "Marta goes from her patch, through the door to the saw, and back" {
  tab = open_tab("/")
  places = [(12, 0), (12, 45), (16, 0), (20, 55), (21, 40)].map(((minutes, seconds)) => {
    go_to(tab, 8, minutes, seconds: seconds)
    tab.attribute(css(".marker[data-name=Marta]"), "transform") else ""
  })

  // The room is drawn at 780 units to 6.3 m, with its corner at (76, 72.2).
  (patch, door, saw) = ("100.8 158.9", "856.0 582.2", "921.0 496.0")
  expect places == [patch, door, saw, door, patch].map(place => "translate({place})")
}

// The tile and any tag have no marker on them, and its tiler's is within a marker's width of it.
fn expect_marker_beside(tab: BrowserTab, tile: Str, tiler: Str) {
  parts = tab.bounding_boxes(css(".drawing [data-tile={tile}]"))
  markers = tab.bounding_boxes(css(".marker"))
  expect markers.size == 2 and not markers.any(marker => parts.any(part => part.overlaps(marker)))
  near = tab.bounding_box(css(".marker[data-name={tiler}]"))
  (x, y, width, height) = (near.x, near.y, near.width, near.height)
  reach = BoundingBox { x: x - width, y: y - height, width: 3.0 * width, height: 3.0 * height }
  expect parts.any(part => part.overlaps(reach))
}

test "watching D11 in the largest room ends with Marta's marker beside it" {
  tab = open_job(largest_room, window: laptop)
  tab.press("n")
  watch(tab)
  expect time_shown(tab) == "08:32:49"
  expect tab.is_visible(css(".doubtful[data-tile=D11] path.mark"))
  expect_marker_beside(tab, "D11", "Marta")
}

test "watching a sliver ends with Dev's marker clear of its tag" {
  tab = open_job(sliver_job, window: laptop)
  explain(tab, "D16")
  watch(tab)
  expect time_shown(tab) == "09:05:51" and tab.is_visible(css("[data-tile=D16] .sliver-tag"))
  expect_marker_beside(tab, "D16", "Dev")
}

test "H13's ring is in full view, with the markers in the same places after a skip" {
  set_time_limit(120s)
  tab = open_job(Job {}, window: laptop)
  explain(tab, "H13")
  watch(tab)
  expect time_shown(tab) == "11:48:34" and tab.is_visible(css("[data-tile=H13] circle.mark"))
  expect_marker_beside(tab, "H13", "Dev")
  places = tab.bounding_boxes(css(".marker"))
  tab.click("Start of the day")
  go_to(tab, 11, 48, seconds: 34)
  expect tab.bounding_boxes(css(".marker")) == places
}
