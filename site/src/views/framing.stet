// Which part of the sheet a zoomed plan shows.
import extra/zoomable/zoom { Zoom }
import ./sheet { Area, sheet_height, sheet_width }

// It's unchanged if all of the area is in the frame. Otherwise the area goes as near the middle as
// the plan's edges allow. `shape` is the frame's width divided by its height.
pub fn showing(area: Area, zoom: Zoom, shape: F64) -> Zoom {
  // The sheet is fitted into the middle of the frame, and a Zoom takes in the blank beside it too.
  (width, height) = (max(sheet_width, sheet_height * shape), max(sheet_height, sheet_width / shape))
  (left, right) = (share(area.left, sheet_width, width), share(area.right, sheet_width, width))
  (top, bottom) = (share(area.top, sheet_height, height), share(area.bottom, sheet_height, height))

  reach = 0.5 / zoom.scale
  fits_across = zoom.x - reach <= left and right <= zoom.x + reach
  fits_down = zoom.y - reach <= top and bottom <= zoom.y + reach
  if fits_across and fits_down { return zoom }

  Zoom(
    scale: zoom.scale,
    x: ((left + right) / 2.0).clamp(reach, 1.0 - reach),
    y: ((top + bottom) / 2.0).clamp(reach, 1.0 - reach),
  )
}

// How far across the whole a place on the sheet is, from 0 to 1.
fn share(place: F64, sheet: F64, whole: F64) -> F64 { 0.5 + (place - sheet / 2.0) / whole }
