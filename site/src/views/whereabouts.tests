import ../rules/crew
import ../rules/floor { Rect }
import ../rules/job { Job, Pace, Tiler, WhatIf, at }
import ./sheet { outline, sheet_height, sheet_width, tag_for }

// How far the middle of a marker is from the nearest point of a rectangle on the floor.
fn gap(paper: Sheet, point: Point, rect: Rect) -> F64 {
  (near, far) = (paper.point(rect.x, rect.y), paper.point(rect.right(), rect.bottom()))
  (across, down) = (point.x - point.x.clamp(near.x, far.x), point.y - point.y.clamp(near.y, far.y))
  (across * across + down * down).sqrt()
}

// A marker is 32 across, with its rim.
fn expect_clear_markers(today: Day, laid: LaidTile, now: Seconds) {
  (paper, tile) = (Sheet(today.floor), today.floor.tiles[laid.tile])
  parts = [outline(today.floor, tile), tag_for(today.floor, tile) else tile.pieces[0]]
  (usual, shown) = (markers(today, paper, now, none), markers(today, paper, now, laid))
  if now < laid.laid_at {
    expect shown == usual
    return
  }

  expect shown.map(it => it.tiler) == usual.map(it => it.tiler)
  for i, marker in shown {
    expect parts.all(part => gap(paper, marker.at, part) >= 16.0)
    if marker == usual[i] { continue }

    // One that has made way was on the tile or close to it, and is still close, and in full view.
    for point in [usual[i].at, marker.at] {
      expect parts.any(part => gap(paper, point, part) <= 48.0)
    }

    expect 16.0 <= marker.at.x <= sheet_width - 16.0 and 16.0 <= marker.at.y <= sheet_height - 16.0
    for other in shown.filter(it => it.tiler != marker.tiler) {
      (across, down) = (other.at.x - marker.at.x, other.at.y - marker.at.y)
      expect across * across + down * down >= 32.0 * 32.0
    }
  }
}

fn expect_clear_markers_all_day(today: Day) {
  for laid in today.closing.laid {
    for later in [-1, 0, 20, 45, 300] { expect_clear_markers(today, laid, laid.laid_at + later) }
  }
}

test "no marker covers the selected tile once it's down, in any job" (job: Job, what_if: WhatIf) {
  set_time_limit(120s)
  expect_clear_markers_all_day(crew.work(job, what_if))
}

// Generated crews seldom meet. These three are quick, and keep passing in a narrow room.
test "markers that make way for a tile don't hide one another" {
  set_time_limit(120s)
  three = List.filled_by(3, id => Tiler { id, name: "Al", lay_seconds: 20 })
  job = Job { width_cm: 301, depth_cm: each(571, 600), tile_cm: 30, crew: three, cut_seconds: 5 }
  today = crew.work(job, WhatIf {})
  for laid in today.closing.laid {
    for later in 0..600 by 7 { expect_clear_markers(today, laid, laid.laid_at + later) }
  }
}

test "a marker finds room beside a tile in the last row, with another on each side" {
  paces: List<Pace> = [6, 135, 142]
  job = Job {
    width_cm: 569,
    depth_cm: 597,
    tile_cm: 43,
    crew: paces.map(lay_seconds => Tiler { id: 0, name: "Al", lay_seconds }),
    bucket_kilos: 3,
    patch_tiles: 6,
    air: 5,
    bucket_limit_minutes: 20,
    patch_limit_minutes: 6,
    mix_minutes: 1,
    set_up_seconds: 29,
    spread_seconds: 50,
    scrape_kilo_seconds: 5,
    walk_seconds: 79,
    cut_seconds: 62,
    coffee_minutes: 0,
    lunch_minutes: 0,
    phone_minutes: 69,
    delivery_minutes: 0,
    start: at(5, 0),
    phone_due: at(5, 2),
  }

  expect_clear_markers_all_day(crew.work(job, WhatIf {}))
}
