// Invents a day by having the crew work through the job. Whichever task ends first is written into
// the books, and its tiler begins another, which choices.stet picks.
import ./day { Activity, Day, Stop, Task, Trip }
import ./habits
import ./job { Job, Prices, WhatIf }
import ./ledger { Change, Event, Ledger, Seconds }
import ./mortar { batch_for, mortar_for, next_patch }
import ./stops
import ./timing
import ./watching { Allowance }

part choices

type Worker {
  // The tiles that are still to lay, in order.
  route: List<Size>,
  stops_to_come: List<Stop>,
  // It's none unless they watch the clocks.
  allowance: Allowance?,
  bucket: Size? = none,
  patch: Size? = none,
  task: Task? = none,
}

type Site { day: Day, workers: List<Worker>, cut: Set<Size> = Set(), saw_free_at: Seconds = 0 }
  claim ends_with_its_last_task(@day)
  // Time never runs backward, since no task that's under way ends before one that's done.
  claim every worker in @workers {
    if worker.task is some(task) { @day.finish <= task.to }
  }
  // Nobody with an allowance has laid a doubtful tile, or is laying one.
  claim every tiler, worker in @workers { worker.works_with_own_mortar(tiler, @day.closing) }
  claim every worker in @workers {
    if worker.task is some(task) { worker.will_be_in_time(task, @day.closing) }
  }
  claim watching_tilers_are_never_late(@day)
  // Only the last tile of a patch is ever hurried, and only by a watching tiler.
  claim every worker in @workers {
    if worker.task is some(task) { worker.hurries_only_a_last_tile(task, @day.closing) }
  }
  claim only_watching_tilers_hurry(@day)
  // Each keeps the allowance that they began the day with.
  claim @workers.size == @day.job.crew.size
  claim every tiler, worker in @workers {
    worker.allowance == watching.allowance_for(@day.job, @day.what_if, @day.job.crew[tiler])
  }

pub fn work(job: Job, what_if: WhatIf) -> Day {
  // The day is of this job with these changes, and its tiles are judged by their limits.
  claim result.job == job and result.what_if == what_if
  claim result.closing.limits == job.limits(what_if)
  claim ends_with_its_last_task(result)
  claim watching_tilers_are_never_late(result)
  claim only_watching_tilers_hurry(result)

  // The crew are never shown the job's own prices.
  Day { ..work_through(job.at_usual_prices(), what_if), job }
}

pub proof fn no_price_changes_what_the_crew_do(job: Job, prices: Prices, what_if: WhatIf) {
  claim if work(job, what_if) returns before {
    if work(Job { ..job, prices }, what_if) returns after {
      identical(after.shifts, before.shifts)
        and identical(after.events, before.events)
        and identical(after.closing, before.closing)
        and after.finish == before.finish
    }
  }
}

fn work_through(job: Job, what_if: WhatIf) -> Day {
  var site = Site(job, what_if)
  for tiler in 0..job.crew.size { site.begin_next(tiler, job.start.seconds()) }
  while site.first_to_finish() is some((tiler, task)) {
    site.complete(tiler, task)
    site.begin_next(tiler, task.to)
  }

  site.day
}

fn Site.new(job: Job, what_if: WhatIf) -> Site {
  floor = job.floor()
  routes = floor.routes(job.crew.size)
  workers = List.filled_by(routes.size, tiler => {
    allowance = watching.allowance_for(job, what_if, job.crew[tiler])
    Worker { route: routes[tiler], stops_to_come: stops.of_tiler(job, tiler), allowance }
  })

  shifts = List.filled(workers.size, List<Task>())
  closing = Ledger(job.limits(what_if))
  finish = job.start.seconds()
  Site { day: Day { job, what_if, floor, shifts, events: [], closing, finish }, workers }
}

fn Site.first_to_finish(self) -> (Size, Task)? {
  claim if result is some((tiler, task)) { @workers[tiler].task == task and @is_next_to_end(task) }
  claim if result is some((tiler, task)) {
    tiler < @workers.size and @workers[tiler].will_be_in_time(task, @day.closing)
  }

  var busy = List<(Size, Task)>()
  for tiler, worker in @workers {
    invariant every i in 0..tiler {
      if @workers[i].task is some(task) { busy.any(it => it.1.to == task.to) }
    }

    if worker.task is some(task) { busy.push((tiler, task)) }
  }

  busy.min_by(((_, task)) => task.to)
}

fn Site.begin_next(edit self, tiler: Size, now: Seconds) {
  proved require now == @day.finish

  claim identical(@day, old @day)

  activity = @choose(tiler, now) else return
  to = now + timing.time_for(@day.job, @day.job.crew[tiler], activity)
  if activity is :sawing(_) { @saw_free_at = to - @day.job.walk_seconds }
  @workers[tiler].task = Task { activity, from: now, to }
}

// A task changes the books at the moment that it ends.
fn Site.complete(edit self, tiler: Size, task: Task) {
  proved require @is_next_to_end(task)
  proved require @workers[tiler].will_be_in_time(task, @day.closing)
  proved require @workers[tiler].hurries_only_a_last_tile(task, @day.closing)

  claim @day.finish == task.to
  claim @day.job == old @day.job and @day.what_if == old @day.what_if
  claim @day.closing.limits == old @day.closing.limits

  // The plan is drawn from the events, and the stories and the cards from the closing books. Both
  // get a task's tile, on the tiler's own patch, as the task ends.
  claim if task.activity is :laying(tile, _) and old @workers[tiler].patch is some(patch) {
    @day.events == old @day.events + [Event { at: task.to, change: :lay(patch, tile) }]
      and @day.closing.laid.last() is some(it)
      and (it.tile, it.patch, it.laid_at) == (tile, patch, task.to)
  }

  if @change_made_by(tiler, task.activity) is some(change) {
    event = Event { at: task.to, change }

    // allow(slow-guard): The check only looks through the few tiles of one patch.
    @day.closing.record(event)
    @day.events.push(event)
  }

  @workers[tiler].move_on(task.activity, @day.closing)
  if task.activity is :sawing(trip) {
    for tile in trip.tiles { _ = @cut.add(tile) }
  }

  @day.shifts[tiler].push(task)
  @day.finish = task.to
}

fn Site.change_made_by(self, tiler: Size, activity: Activity) -> Change? {
  worker = @workers[tiler]
  match activity {
    :mixing(mortar) => :mix(tiler, mortar)
    :spreading(tiles) => :spread(worker.bucket_in_hand(), tiles, mortar_for(@day.floor, tiles))
    :laying(tile, _) => :lay(worker.open_patch(), tile)
    :scraping(mortar, _) => :scrape(worker.open_patch(), mortar)
    :washing(..) => :discard(worker.bucket_in_hand())
    :cutting_ahead(_) | :sawing(_) | :stopped(_) => none
  }
}

fn Worker.bucket_in_hand(self) -> Size { @bucket else panic("the tiler has no bucket") }
fn Worker.open_patch(self) -> Size { @patch else panic("the tiler has no open patch") }

fn Worker.move_on(edit self, done: Activity, books: Ledger) {
  @task = none
  match done {
    :mixing(_) => @bucket = books.buckets.size - 1
    :spreading(_) => @patch = books.patches.size - 1
    :laying(tile, _) => {
      @route.retain(other => other != tile)
      if books.patches[@open_patch()].uncovered.is_empty() { @patch = none }
    }
    :scraping(..) => @patch = none
    :washing(..) => @bucket = none
    :stopped(stop) => @stops_to_come.retain(other => other != stop)
    :cutting_ahead(_) | :sawing(_) => {}
  }
}

// The rest of this file words the rules for the claims, apart from the code that they check.

// No task ends after the finishing time, and some tiler's last one ends on it.
spec fn ends_with_its_last_task(today: Day) -> Bool {
  shifts = today.shifts
  shifts.all(shift => shift.all(task => task.to <= today.finish))
    and (shifts.all(shift => shift.is_empty())
      or shifts.any(shift => shift.last()?.to == today.finish))
}

// With the switch on, any doubtful tile was laid by a tiler for whom the limits are too short.
spec fn watching_tilers_are_never_late(today: Day) -> Bool {
  books = today.closing
  every laid in books.laid {
    if laid.is_flagged and today.what_if.watches_clocks {
      today.job.crew.get(books.buckets[books.patches[laid.patch].bucket].tiler) is some(tiler)
        and not watching.has_time_to_watch(today.job, today.what_if, tiler)
    }
  }
}

// Nobody hurries with the switch off, or if the limits are too short for them to watch.
spec fn only_watching_tilers_hurry(today: Day) -> Bool {
  every number, shift in today.shifts {
    every task in shift {
      if task.activity is :laying(_, some(_)) {
        today.what_if.watches_clocks
          and today.job.crew.get(number) is some(tiler)
          and watching.has_time_to_watch(today.job, today.what_if, tiler)
      }
    }
  }
}

spec fn Site.is_next_to_end(self, task: Task) -> Bool {
  @day.finish <= task.to and every worker in @workers {
    if worker.task is some(other) { task.to <= other.to }
  }
}

// Their bucket and patch are booked to them.
spec fn Worker.works_with_own_mortar(self, tiler: Int, books: Ledger) -> Bool {
  (if @bucket is some(held) {
    held < books.buckets.size and books.buckets[held].tiler == tiler
  })
    and if @patch is some(open) {
      open < books.patches.size and books.buckets[books.patches[open].bucket].tiler == tiler
    }
}

// If they watch the clocks, a tile that they're laying will be down within both limits.
spec fn Worker.will_be_in_time(self, task: Task, books: Ledger) -> Bool {
  if @allowance is not none and task.activity is :laying(..) and @patch is some(open) {
    patch = books.patches[open]
    task.to - patch.spread_at <= books.limits.patch
      and task.to - books.buckets[patch.bucket].mixed_at <= books.limits.bucket
  }
}

// If they're hurrying a tile, they watch the clocks, and it's all that's uncovered of their patch.
spec fn Worker.hurries_only_a_last_tile(self, task: Task, books: Ledger) -> Bool {
  if task.activity is :laying(tile, some(_)) {
    @allowance is not none and @patch is some(open) and books.patches[open].uncovered == [tile]
  }
}
