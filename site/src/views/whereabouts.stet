// Where each tiler is on the sheet. Even a walk is worked out from the time alone, so it runs
// backward when the day does.
import ../rules/day { Day, Task }
import ../rules/ledger { LaidTile, Seconds }
import ./sheet { Area, Point, Sheet, footprint, largest_piece, selection_width, sheet_height }

// A change of place that isn't a trip to the saw is drawn as taking this long.
const moving_time = 40

// This takes in a marker's rim.
const marker_radius = 16.0

pub table Station | label: Str {
  saw             | "Saw"
  mixer           | "Mixer"
  van             | "Van"
}

// The stations stand in a line outside the door.
pub fn station_on(paper: Sheet, station: Station) -> Point {
  Point { x: paper.right + 82.0, y: 450.0 - F64(Int(station)) * 160.0 }
}

// `work` is the place of the tiler's task, which they may still be walking to.
pub data Marker { key tiler: Size, at: Point, work: Point }

// A marker for each tiler who hasn't gone home. They keep off the selected tile once it's down.
pub fn markers(today: Day, paper: Sheet, now: Seconds, selected: LaidTile?) -> List<Marker> {
  var usual = List<Marker>()
  for tiler in 0..today.shifts.size {
    if marker_for(today, paper, tiler, now) is some(marker) { usual.push(marker) }
  }

  laid = selected else return usual
  if now < laid.laid_at { return usual }
  tile = footprint(today.floor, today.floor.tiles[laid.tile])
  kept_out_of(paper.area_around(tile, selection_width + marker_radius), usual)
}

fn kept_out_of(area: Area, usual: [Marker]) -> List<Marker> {
  // No marker is left in the area, none is lost, and only those that were in it have moved.
  claim every marker in result { not area.holds(marker.at) }
  claim result.size == usual.size
  claim every i, marker in usual {
    result[i].tiler == marker.tiler and (area.holds(marker.at) or identical(result[i], marker))
  }

  var placed = copy usual
  for i, marker in usual {
    if not area.holds(marker.at) { continue }
    others = placed.map(it => it.at).filter(at => not area.holds(at))
    placed[i].at = step_aside(marker, area, others)
  }

  placed
}

// A place beside the area that's on the sheet and has no other marker. A short step matters most,
// and then being on the side of their work.
fn step_aside(marker: Marker, area: Area, others: [Point]) -> Point {
  claim not area.holds(result)

  (middle, lowest) =
    ((area.left + area.right) / 2.0, min(area.bottom, sheet_height - marker_radius))
  grid = [area.left, middle, marker.at.x, area.right].flat_map(x => {
    [area.top, (area.top + lowest) / 2.0, marker.at.y, lowest].map(y => Point { x, y })
  })

  // In the last row, two others can take up all of the edge that's on the sheet.
  further_up = Point { x: middle, y: area.top - 1.5 * marker_radius }
  spots = (grid + [further_up]).filter(spot => not area.holds(spot))
  best = spots.min_by(spot => {
    is_taken = others.any(other => spot.distance_to(other) < 2.0 * marker_radius)
    (is_taken, 2.0 * spot.distance_to(marker.at) + spot.distance_to(marker.work))
  })

  best else panic("an area holds its own corners")
}

// It's none once the tiler has gone home.
fn marker_for(today: Day, paper: Sheet, tiler: Size, now: Seconds) -> Marker? {
  shift = try today.shifts.get(tiler)
  index = try shift.find_where(task => now < task.to)
  task = shift[index]
  here = place_for(today, paper, tiler, task)
  last_stay = shift[..index].last_where(it => it.activity is not :sawing(_))
    else return Marker { tiler, at: here, work: here }
  before = place_for(today, paper, tiler, last_stay)

  // A trip to the saw ends where it began, and the way back is the way there in reverse.
  at = if task.activity is :sawing(_) {
    walk(paper, before, here, min(now - task.from, task.to - now), today.job.walk_seconds)
  } else {
    walk(paper, before, here, now - task.from, min(moving_time, task.length()))
  }

  Marker { tiler, at, work: here }
}

fn place_for(today: Day, paper: Sheet, tiler: Size, task: Task) -> Point {
  station: Station = match task.activity {
    :laying(tile, _) => return paper.middle_of(largest_piece(today.floor.tiles[tile]))
    :spreading(tiles) => return paper.middle_of(largest_piece(today.floor.tiles[tiles[0]]))
    :scraping(..) => {
      shift = today.shifts[tiler]
      next = shift.find_where(it => it.from >= task.to and it.activity is :spreading(_))
      return place_for(today, paper, tiler, shift[next else panic("nothing was spread again")])
    }
    :sawing(_) | :cutting_ahead(_) => :saw
    :mixing(_) | :washing(..) => :mixer
    :stopped(_) => :van
  }

  // Tilers at one station stand side by side.
  offset = F64(2 * tiler + 1 - today.shifts.size) * 17.0
  station_on(paper, station).moved(offset, 46.0)
}

// Anyone who goes in or out does so by the door.
fn walk(paper: Sheet, from: Point, to: Point, elapsed: Seconds, length: Seconds) -> Point {
  if elapsed >= length { return to }
  share = F64(elapsed) / F64(length)
  if (from.x > paper.right) == (to.x > paper.right) { return between(from, to, share) }
  if share < 0.5 {
    between(from, paper.door(), share * 2.0)
  } else {
    between(paper.door(), to, share * 2.0 - 1.0)
  }
}

fn between(from: Point, to: Point, share: F64) -> Point {
  from.moved((to.x - from.x) * share, (to.y - from.y) * share)
}
