import extra/zoomable/zoom { Extent, drawn_at }
import ../rules/job { Job }
import ./sheet { Sheet, footprint }

type Pixels = Int where 200 <= it <= 2000

// Whether an area is at least `margin` pixels inside the frame, as the plan is drawn.
fn is_framed(area: Area, view: Zoom, width: F64, height: F64, margin: F64) -> Bool {
  fit = min(width / 1000.0, height / 668.0)
  sides = [
    (area.left, 1000.0, view.x, width),
    (area.right, 1000.0, view.x, width),
    (area.top, 668.0, view.y, height),
    (area.bottom, 668.0, view.y, height),
  ]

  sides.all(((place, sheet, middle, frame)) => {
    unzoomed = (frame - sheet * fit) / 2.0 + place * fit
    margin <= drawn_at(unzoomed / frame, middle, view.scale, Extent(frame, frame)) <= frame - margin
  })
}

test "from one tile to the next, in any room and frame, each is shown at the same zoom" (
  job: Job,
  width: Pixels,
  height: Pixels,
  closeness: u8,
) {
  (floor, wide, high) = (job.floor(), F64(width), F64(height))
  var view = Zoom(scale: 1.0 + 3.0 * F64(closeness) / 255.0)
  for tile in floor.tiles {
    area = Sheet(floor).area_around(footprint(floor, tile), 0.0)
    moved = showing(area, view, wide / high)
    expect moved.scale == view.scale and is_framed(area, moved, wide, high, -0.01)
    if is_framed(area, view, wide, high, 0.01) { expect moved == view }
    view = moved
  }
}
