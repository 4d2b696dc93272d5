// How markers step off an area of the sheet, so that they don't hide the selected tile.
import ./sheet { Area, Marker, Point, marker_radius, sheet_height }

// A short step counts this many times as much as ending up close to their work.
const step_weight = 2.0

// Two markers that are closer than this would overlap.
const least_spacing = 2.0 * marker_radius

// The spare spot is this far above the area, which clears markers that stand on its top corners.
const spare_spot_rise = 1.5 * marker_radius

pub fn kept_out_of(area: Area, usual: [Marker]) -> List<Marker> {
  // No marker is left in the area, none is lost, and only those that were in it have moved.
  claim every marker in result { not area.holds(marker.at) }
  claim result.size == usual.size
  claim every i, marker in usual {
    result[i].tiler == marker.tiler and (area.holds(marker.at) or identical(result[i], marker))
  }

  var placed = copy usual
  for i, marker in usual {
    if not area.holds(marker.at) { continue }
    others = placed.map(it => it.at).filter(at => not area.holds(at))
    placed[i].at = step_aside(marker, area, others)
  }

  placed
}

// The best of the spots round the area. One that no other marker is on beats any that's taken.
fn step_aside(marker: Marker, area: Area, others: [Point]) -> Point {
  claim not area.holds(result)

  best = spots_round(area, marker.at).min_by(spot => {
    is_taken = others.any(other => spot.distance_to(other) < least_spacing)
    (is_taken, step_weight * spot.distance_to(marker.at) + spot.distance_to(marker.work))
  })

  best else panic("an area holds its own corners")
}

// The area's corners, the middles of its sides and the points on them that are in line with `from`,
// as far as the sheet has room for a marker.
fn spots_round(area: Area, from: Point) -> List<Point> {
  middle = (area.left + area.right) / 2.0
  lowest = min(area.bottom, sheet_height - marker_radius)
  grid = [area.left, middle, from.x, area.right].flat_map(x => {
    [area.top, (area.top + lowest) / 2.0, from.y, lowest].map(y => Point { x, y })
  })

  // In the last row, two others can take up all of the edge that's on the sheet.
  spare = Point { x: middle, y: area.top - spare_spot_rise }
  (grid + [spare]).filter(spot => not area.holds(spot))
}
