// Where each tiler is on the sheet. Even a walk is worked out from the time alone, so it runs
// backward when the day does.
import ../rules/day { Day, Task }
import ../rules/ledger { LaidTile, Seconds }
import ./making_way
import ./sheet { Marker, Point, Sheet, footprint, largest_piece, marker_radius, selection_width }

// A change of place that isn't a trip to the saw is drawn as taking this long.
const moving_time = 40

// Tilers at one station stand side by side below it, with a little gap between their markers.
const station_spacing = 2.0 * marker_radius + 2.0
const station_drop = 46.0

pub table Station | label: Str {
  saw             | "Saw"
  mixer           | "Mixer"
  van             | "Van"
}

// The stations stand in a line outside the door.
pub fn station_on(paper: Sheet, station: Station) -> Point {
  Point { x: paper.right + 82.0, y: 450.0 - F64(Int(station)) * 160.0 }
}

// A marker for each tiler who hasn't gone home. They keep off the selected tile once it's down.
pub fn markers(today: Day, paper: Sheet, now: Seconds, selected: LaidTile?) -> List<Marker> {
  var usual = List<Marker>()
  for tiler in 0..today.shifts.size {
    if marker_for(today, paper, tiler, now) is some(marker) { usual.push(marker) }
  }

  laid = selected else return usual
  if now < laid.laid_at { return usual }
  tile = footprint(today.floor, today.floor.tiles[laid.tile])
  making_way.kept_out_of(paper.area_around(tile, selection_width + marker_radius), usual)
}

// It's none once the tiler has gone home.
fn marker_for(today: Day, paper: Sheet, tiler: Size, now: Seconds) -> Marker? {
  shift = try today.shifts.get(tiler)
  index = try shift.find_where(task => now < task.to)
  task = shift[index]
  here = place_for(today, paper, tiler, task)
  last_stay = shift[..index].last_where(it => it.activity is not :sawing(_))
    else return Marker { tiler, at: here, work: here }
  before = place_for(today, paper, tiler, last_stay)

  // A trip to the saw ends where it began, and the way back is the way there in reverse.
  at = if task.activity is :sawing(_) {
    walk(paper, before, here, min(now - task.from, task.to - now), today.job.walk_seconds)
  } else {
    walk(paper, before, here, now - task.from, min(moving_time, task.length()))
  }

  Marker { tiler, at, work: here }
}

fn place_for(today: Day, paper: Sheet, tiler: Size, task: Task) -> Point {
  station: Station = match task.activity {
    :laying(tile, _) => return paper.middle_of(largest_piece(today.floor.tiles[tile]))
    :spreading(tiles) => return paper.middle_of(largest_piece(today.floor.tiles[tiles[0]]))
    :scraping(..) => {
      shift = today.shifts[tiler]
      next = shift.find_where(it => it.from >= task.to and it.activity is :spreading(_))
      return place_for(today, paper, tiler, shift[next else panic("nothing was spread again")])
    }
    :sawing(_) | :cutting_ahead(_) => :saw
    :mixing(_) | :washing(..) => :mixer
    :stopped(_) => :van
  }

  places_from_middle = F64(tiler) - F64(today.shifts.size - 1) / 2.0
  station_on(paper, station).moved(places_from_middle * station_spacing, station_drop)
}

// Anyone who goes in or out does so by the door.
fn walk(paper: Sheet, from: Point, to: Point, elapsed: Seconds, length: Seconds) -> Point {
  if elapsed >= length { return to }
  share = F64(elapsed) / F64(length)
  if (from.x > paper.right) == (to.x > paper.right) { return between(from, to, share) }
  if share < 0.5 {
    between(from, paper.door(), share * 2.0)
  } else {
    between(paper.door(), to, share * 2.0 - 1.0)
  }
}

fn between(from: Point, to: Point, share: F64) -> Point {
  from.moved((to.x - from.x) * share, (to.y - from.y) * share)
}
