// Finds the delay behind a flagged tile.
import ./clocks { Reading }
import ./day { Day, Task }
import ./ledger { LaidTile, Seconds }

pub type Culprit = bucket | patch

pub data Finding {
  laid: LaidTile,
  tiler: Size,
  bucket: Reading,
  patch: Reading,
  // The clock that ran out first, and when it was started.
  culprit: Culprit,
  started_at: Seconds,
  // This is a hold-up, or else the mixing or spreading of more than could be used in time.
  cause: Task,
}

pub fn Finding.reading(self) -> Reading {
  if @culprit == :bucket { @bucket } else { @patch }
}

// Whether a task began between two times, and kept the tiler from using up their mortar.
fn holds_up(task: Task, from: Seconds, to: Seconds) -> Bool {
  from <= task.from < to and task.activity is :sawing(_) | :stopped(_) | :scraping(_)
}

fn longest_hold_up(shift: [Task], from: Seconds, to: Seconds) -> Task? {
  claim (result is none) == not shift.any(task => holds_up(task, from, to))
  claim if result is some(longest) {
    shift.has(longest) and holds_up(longest, from, to) and every task in shift {
      if holds_up(task, from, to) { task.length() <= longest.length() }
    }
  }

  // Nobody is blamed for laying tiles, or for something that began outside those times.
  claim if result is some(it) { from <= it.from < to and it.activity is not :laying(_) }

  shift.filter(task => holds_up(task, from, to)).max_by(task => task.length())
}

// It's none for a tile that isn't flagged.
pub fn behind(today: Day, tile: Size) -> Finding? {
  books = today.closing
  laid = try books.laid.first_where(it => it.tile == tile and it.is_flagged)
  tiler = books.buckets[books.patches[laid.patch].bucket].tiler
  (bucket, patch) = clocks.when_laid(books, laid)
  (culprit, reading) = if bucket.age - bucket.limit > patch.age - patch.limit {
    (Culprit.bucket, bucket)
  } else {
    (Culprit.patch, patch)
  }

  started_at = laid.laid_at - reading.age
  cause = cause_of(today.shifts[tiler], started_at, reading)
  Finding { laid, tiler, bucket, patch, culprit, started_at, cause }
}

// The longest hold-up to begin while the mortar was still good is blamed, unless steady work alone
// would have overrun the limit by more than that. Then the fault was in the task that started the
// clock.
fn cause_of(shift: [Task], started_at: Seconds, reading: Reading) -> Task {
  laid_at = started_at + reading.age
  lost = shift.filter(task => holds_up(task, started_at, laid_at)).sum(task => task.length())
  overrun = reading.age - lost - reading.limit
  spoiled_at = started_at + reading.limit + 1
  hold_up = longest_hold_up(shift, started_at, spoiled_at)
  if hold_up is some(task) and task.length() >= overrun { return task }
  shift.first_where(task => task.to == started_at) else panic("no task started the clock")
}
