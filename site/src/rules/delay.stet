// Finds the delay behind a flagged tile.
import ./clocks { Reading }
import ./day { Day, Task }
import ./ledger { LaidTile, MortarClock, Seconds }

// How far past a clock's limit something went.
pub type Overrun = Seconds where it > 0

// What a flagged tile is blamed on. A hold-up is a saw trip, a stop or a scraping.
pub type Blame =
  // Steady work alone would have been in time.
  | hold_up
  // Steady work alone passed the limit too, so the patch or the bucket was also too big.
  | hold_up_and_size(Overrun)
  // Laying this one tile also took longer than the patch's limit.
  | hold_up_and_laying(Overrun)
  // More was mixed or spread than could be used in time.
  | size
  // Laying this one tile took longer than the patch's limit, so no smaller patch would have done.
  | laying(Overrun)

pub data Finding {
  laid: LaidTile,
  tiler: Size,
  bucket: Reading,
  patch: Reading,
  // The clock that ran out first, and when it was started.
  culprit: MortarClock,
  started_at: Seconds,
  blame: Blame,
  // The task that selecting the tile jumps to. It's the hold-up if `blame` has one, and otherwise
  // the mixing or the spreading that started the clock.
  delay: Task,
}
  // A tile's own laying is only ever held against the patch's clock.
  where culprit == :patch or blame is not :laying(_) | :hold_up_and_laying(_)

pub fn Finding.reading(self) -> Reading {
  if @culprit == :bucket { @bucket } else { @patch }
}

// Whether a task began between two times, and kept the tiler from using up their mortar.
fn holds_up(task: Task, from: Seconds, to: Seconds) -> Bool {
  from <= task.from < to and task.activity is :sawing(_) | :stopped(_) | :scraping(..)
}

fn longest_hold_up(shift: [Task], from: Seconds, to: Seconds) -> Task? {
  claim (result is none) == not shift.any(task => holds_up(task, from, to))
  claim if result is some(longest) {
    shift.has(longest) and holds_up(longest, from, to) and every task in shift {
      if holds_up(task, from, to) { task.length() <= longest.length() }
    }
  }

  // Nobody is blamed for laying tiles, or for something that began outside those times.
  claim if result is some(it) { from <= it.from < to and it.activity is not :laying(..) }

  shift.filter(task => holds_up(task, from, to)).max_by(task => task.length())
}

pub fn behind(today: Day, tile: Size) -> Finding? {
  // Every flagged tile has a finding of its own, and no other tile has one.
  spec closing = today.closing
  claim (result is not none) == any it in closing.laid { it.tile == tile and it.is_flagged }
  claim if result is some(found) { closing.laid.has(found.laid) and found.laid.tile == tile }

  // It has the clocks of the tile's own patch and bucket, and the tiler who mixed that bucket. The
  // first clock to run out is the culprit, and if they run out together, that's the patch.
  claim if result is some(found) {
    under = closing.patches[found.laid.patch]
    source = closing.buckets[under.bucket]
    limits = closing.limits
    found.tiler == source.tiler
      and (found.bucket.age, found.bucket.limit)
        == (found.laid.laid_at - source.mixed_at, limits.bucket)
      and (found.patch.age, found.patch.limit)
        == (found.laid.laid_at - under.spread_at, limits.patch)
      and if source.mixed_at + limits.bucket < under.spread_at + limits.patch {
        found.culprit == :bucket and found.started_at == source.mixed_at
      } else {
        found.culprit == :patch and found.started_at == under.spread_at
      }
  }

  claim if result is some(found) {
    is_to_blame(found.delay, today.shifts[found.tiler], found.started_at, found.reading())
  }

  // The blame has a hold-up exactly when the delay is one.
  claim if result is some(found) {
    (found.blame is :hold_up | :hold_up_and_size(_) | :hold_up_and_laying(_))
      == is_delay_within(found.delay, found.started_at, found.reading().age - 1)
  }

  // The tile's own laying is named exactly when it took longer than the limit of a patch that's the
  // culprit.
  claim if result is some(found) {
    any task in today.shifts[found.tiler] {
      is_laying_of(task, found.laid)
        and if found.culprit == :patch and task.to - task.from > closing.limits.patch {
          found.blame is :laying(overrun) | :hold_up_and_laying(overrun)
            and overrun == task.to - task.from - closing.limits.patch
        } else {
          found.blame is not :laying(_) | :hold_up_and_laying(_)
        }
    }
  }

  // Otherwise, beside a hold-up, the size of the patch or the bucket is named exactly when steady
  // work alone passed that clock's limit.
  claim if result is some(found) {
    (age, limit) = (found.reading().age, found.reading().limit)
    steady = steady_work(today.shifts[found.tiler], found.started_at, age)
    if is_delay_within(found.delay, found.started_at, age - 1)
        and steady > limit
        and found.blame is not :laying(_) | :hold_up_and_laying(_) {
      found.blame is :hold_up_and_size(overrun) and overrun == steady - limit
    } else {
      found.blame is not :hold_up_and_size(_)
    }
  }

  // A patch is only called too big if a smaller one could have had time for the tile.
  claim if result is some(found)
      and found.culprit == :patch
      and found.blame is :size | :hold_up_and_size(_) {
    any task in today.shifts[found.tiler] {
      is_laying_of(task, found.laid) and task.to - task.from <= closing.limits.patch
    }
  }

  // A hold-up is never blamed alone for a tile that would have been late with no hold-ups.
  claim if result is some(found) and found.blame is :hold_up {
    steady_work(today.shifts[found.tiler], found.started_at, found.reading().age)
      <= found.reading().limit
  }

  // Nobody is blamed for a clock that hadn't run out, or for another tiler's task.
  claim if result is some(found) {
    found.reading().age > found.reading().limit and today.shifts[found.tiler].has(found.delay)
  }

  books = today.closing
  laid = try books.laid.first_where(it => it.tile == tile and it.is_flagged)
  tiler = books.buckets[books.patches[laid.patch].bucket].tiler
  (bucket, patch) = clocks.when_laid(books, laid)
  culprit = books.first_to_run_out(books.patches[laid.patch])
  reading = if culprit == :bucket { bucket } else { patch }
  started_at = laid.laid_at - reading.age
  shift = today.shifts[tiler]
  delay = delay_in(shift, started_at, reading)
  is_held_up = holds_up(delay, started_at, laid.laid_at)
  laying_over = laying_of(shift, laid).length() - patch.limit
  steady_over = steady_overrun(shift, started_at, reading)
  blame: Blame = if culprit == :patch and laying_over > 0 {
    if is_held_up { :hold_up_and_laying(laying_over) } else { :laying(laying_over) }
  } else if is_held_up {
    if steady_over > 0 { :hold_up_and_size(steady_over) } else { :hold_up }
  } else {
    :size
  }

  Finding { laid, tiler, bucket, patch, culprit, started_at, blame, delay }
}

fn laying_of(shift: [Task], laid: LaidTile) -> Task {
  claim shift.has(result) and is_laying_of(result, laid)

  shift.first_where(
    it => it.to == laid.laid_at and it.activity is :laying(tile, _) and tile == laid.tile
  ) else panic("no task laid the tile")
}

// How far past its limit a clock is once every hold-up is taken off. It's negative if it's within.
fn steady_overrun(shift: [Task], started_at: Seconds, reading: Reading) -> Seconds {
  laid_at = started_at + reading.age
  lost = shift.filter(task => holds_up(task, started_at, laid_at)).sum(task => task.length())
  reading.age - lost - reading.limit
}

// The delay is the longest hold-up to begin while the mortar was still good, unless steady work
// alone would have overrun the limit by more than that. Then it's the task that started the clock.
fn delay_in(shift: [Task], started_at: Seconds, reading: Reading) -> Task {
  claim shift.has(result) and is_to_blame(result, shift, started_at, reading)

  overrun = steady_overrun(shift, started_at, reading)
  spoiled_at = started_at + reading.limit + 1
  hold_up = longest_hold_up(shift, started_at, spoiled_at)
  if hold_up is some(task) and task.length() >= overrun { return task }
  shift.first_where(task => task.to == started_at) else panic("no task started the clock")
}

// README.md's rule. It calls none of the code above, so that one slip can't change both.
spec fn is_to_blame(cause: Task, shift: [Task], started_at: Seconds, reading: Reading) -> Bool {
  overrun = steady_work(shift, started_at, reading.age) - reading.limit
  suspects = shift.filter(it => is_delay_within(it, started_at, reading.limit))
  if any it in suspects { it.to - it.from >= overrun } {
    suspects.has(cause) and every it in suspects { it.to - it.from <= cause.to - cause.from }
  } else {
    cause.to == started_at
  }
}

spec fn is_laying_of(task: Task, laid: LaidTile) -> Bool {
  task.activity is :laying(tile, _) and tile == laid.tile and task.to == laid.laid_at
}

// What's left of a clock's reading once every hold-up is taken off.
spec fn steady_work(shift: [Task], started_at: Seconds, age: Seconds) -> Seconds {
  age - shift.filter(it => is_delay_within(it, started_at, age - 1)).sum(it => it.to - it.from)
}

// Whether a task is a saw trip, a stop or a scraping that began as a clock read from 0 to `latest`.
spec fn is_delay_within(task: Task, started_at: Seconds, latest: Seconds) -> Bool {
  match task.activity {
    :sawing(_) | :stopped(_) | :scraping(..) => 0 <= task.from - started_at <= latest
    :cutting_ahead(_) | :mixing(_) | :spreading(_) | :laying(..) | :washing(..) => false
  }
}
