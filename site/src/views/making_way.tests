// These are the tightest areas: round the smallest tile with no tag, in the open and in the last
// row, and round the tag of a sliver there.
test "two other markers never leave one without room, wherever they stand" {
  set_time_limit(120s)
  (top, side) = each((300.0, 58.0), (604.0, 58.0), (621.0, 64.0))
  area = Area { left: 100.0, top, right: 100.0 + side, bottom: top + side }
  around = List
    .filled_by(33 * 33, i => {
      Point { x: 68.0 + F64(i % 33) * 4.0, y: top - 32.0 + F64(i / 33) * 4.0 }
    })
    .filter(it => not area.holds(it) and it.y <= 652.0)
  corner = Point { x: 101.0, y: top + 1.0 }
  for i, first in around {
    for second in around[..i] {
      spot = step_aside(Marker { tiler: 0, at: corner, work: corner }, area, [first, second])
      expect min(spot.distance_to(first), spot.distance_to(second)) >= 32.0 and spot.y <= 652.0
    }
  }
}
