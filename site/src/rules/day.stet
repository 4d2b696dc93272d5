// A day's record: what each tiler did, and what happened to the mortar.
import ./floor { Floor }
import ./job { Job, WhatIf }
import ./ledger { Event, Kilos, Ledger, MortarClock, Seconds }

// Stops that fall due together are taken in this order.
pub table Stop | is_break: Bool {
  phone_call   | false
  coffee       | true
  delivery     | false
  lunch        | true
}

// A trip to the saw is a walk there, a wait for the saw to be free, the cuts and a walk back.
pub data Trip { tiles: List<Size>, wait: Seconds }

// `hurried_for` and `forced_by` are none unless the tiler is watching the clocks, and one of them
// is the reason.
pub type Activity =
  | cutting_ahead(count: Int)
  | mixing(mortar: Kilos)
  | spreading(tiles: List<Size>)
  | laying(tile: Size, hurried_for: MortarClock?)
  | sawing(Trip)
  | stopped(Stop)
  | scraping(mortar: Kilos, forced_by: MortarClock?)
  | washing(mortar: Kilos, forced_by: MortarClock?)

pub data Task { activity: Activity, from: Seconds, to: Seconds }

pub fn Task.length(self) -> Seconds { @to - @from }

pub data Day {
  job: Job,
  what_if: WhatIf,
  floor: Floor,
  // Each tiler's tasks follow one another from the start of the day, with no gaps.
  shifts: List<List<Task>>,
  events: List<Event>,
  // The books as they stand when the last bucket has been washed, which is at `finish`.
  closing: Ledger,
  finish: Seconds,
}

pub fn Day.start(self) -> Seconds { @job.start.seconds() }

pub fn Day.ledger_at(self, now: Seconds) -> Ledger {
  // A moment is judged by the same limits as the day's end, and has just the tiles and the mortar
  // that had come by then.
  spec past = @events.filter(it => it.at <= now)
  claim result.limits == @closing.limits
  claim result.laid.map(it => it.laid_at)
    == past.filter(it => it.change is :lay(..)).map(it => it.at)
  claim result.mixed == past.sum(it => if it.change is :mix(_, mortar) { mortar } else { 0.0 })

  ledger.replay(@events, @closing.limits, now)
}

// It's none once the tiler has finished for the day.
pub fn Day.task_at(self, tiler: Size, now: Seconds) -> Task? {
  @shifts[tiler].first_where(task => task.from <= now < task.to)
}

// The last few tasks to have begun, each with its tiler, newest first. Ordinary laying would crowd
// out the rest, so it's left out.
pub fn Day.latest_tasks(self, now: Seconds, count: Size) -> List<(Size, Task)> {
  var begun = List<(Size, Task)>()
  for tiler, shift in @shifts {
    for task in shift {
      if task.from <= now and task.activity is not :laying(_, none) { begun.push((tiler, task)) }
    }
  }

  begun.sort_by(((_, task)) => -task.from)
  begun.truncate(count)
  begun
}
