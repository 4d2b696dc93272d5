// Invents a day by having the crew work through the job. Unless they watch the clocks, they only
// throw mortar away once it looks bad, which is well after it has gone bad.
import ./day { Activity, Day, Stop, Task, Trip }
import ./job { Job, Prices, WhatIf }
import ./ledger { Change, Event, Ledger, Seconds }
import ./mortar { batch_for, mortar_for, next_patch }
import ./stops
import ./timing
import ./watching { Allowance }

// The crew notice these at a percentage of the limit.
const stiff_bucket_percent = 125
const crusted_patch_percent = 200

type Worker {
  // The tiles that are still to lay, in order.
  route: List<Size>,
  stops_to_come: List<Stop>,
  // It's none unless they watch the clocks.
  allowance: Allowance?,
  bucket: Size? = none,
  patch: Size? = none,
  task: Task? = none,
}

type Site { day: Day, workers: List<Worker>, cut: Set<Size> = Set(), saw_free_at: Seconds = 0 }
  claim ends_with_its_last_task(@day)
  // Time never runs backward, since no task that's under way ends before one that's done.
  claim every worker in @workers {
    if worker.task is some(task) { @day.finish <= task.to }
  }
  // Nobody with an allowance has laid a doubtful tile, or is laying one.
  claim every tiler, worker in @workers { worker.works_with_own_mortar(tiler, @day.closing) }
  claim every worker in @workers {
    if worker.task is some(task) { worker.will_be_in_time(task, @day.closing) }
  }
  claim watching_tilers_are_never_late(@day)
  // Only the last tile of a patch is ever hurried, and only by a watching tiler.
  claim every worker in @workers {
    if worker.task is some(task) { worker.hurries_only_a_last_tile(task, @day.closing) }
  }
  claim only_watching_tilers_hurry(@day)
  // Each keeps the allowance that they began the day with.
  claim @workers.size == @day.job.crew.size
  claim every tiler, worker in @workers {
    worker.allowance == watching.allowance_for(@day.job, @day.what_if, @day.job.crew[tiler])
  }

pub fn work(job: Job, what_if: WhatIf) -> Day {
  // The day is of this job with these changes, and its tiles are judged by their limits.
  claim result.job == job and result.what_if == what_if
  claim result.closing.limits == job.limits(what_if)
  claim ends_with_its_last_task(result)
  claim watching_tilers_are_never_late(result)
  claim only_watching_tilers_hurry(result)

  // The crew are never shown the job's own prices.
  Day { ..work_through(job.at_usual_prices(), what_if), job }
}

pub proof fn no_price_changes_what_the_crew_do(job: Job, prices: Prices, what_if: WhatIf) {
  claim if work(job, what_if) returns before {
    if work(Job { ..job, prices }, what_if) returns after {
      identical(after.shifts, before.shifts)
        and identical(after.events, before.events)
        and identical(after.closing, before.closing)
        and after.finish == before.finish
    }
  }
}

fn work_through(job: Job, what_if: WhatIf) -> Day {
  var site = Site(job, what_if)
  for tiler in 0..job.crew.size { site.begin_next(tiler, job.start.seconds()) }
  while site.first_to_finish() is some((tiler, task)) {
    site.complete(tiler, task)
    site.begin_next(tiler, task.to)
  }

  site.day
}

// No task ends after the finishing time, and some tiler's last one ends on it.
spec fn ends_with_its_last_task(today: Day) -> Bool {
  shifts = today.shifts
  shifts.all(shift => shift.all(task => task.to <= today.finish))
    and (shifts.all(shift => shift.is_empty())
      or shifts.any(shift => shift.last()?.to == today.finish))
}

// With the switch on, any doubtful tile was laid by a tiler for whom the limits are too short.
spec fn watching_tilers_are_never_late(today: Day) -> Bool {
  books = today.closing
  every laid in books.laid {
    if laid.is_flagged and today.what_if.watches_clocks {
      today.job.crew.get(books.buckets[books.patches[laid.patch].bucket].tiler) is some(tiler)
        and not watching.has_time_to_watch(today.job, today.what_if, tiler)
    }
  }
}

// Nobody hurries with the switch off, or if the limits are too short for them to watch.
spec fn only_watching_tilers_hurry(today: Day) -> Bool {
  every number, shift in today.shifts {
    every task in shift {
      if task.activity is :laying(_, some(_)) {
        today.what_if.watches_clocks
          and today.job.crew.get(number) is some(tiler)
          and watching.has_time_to_watch(today.job, today.what_if, tiler)
      }
    }
  }
}

// Their bucket and patch are booked to them.
spec fn Worker.works_with_own_mortar(self, tiler: Int, books: Ledger) -> Bool {
  (if @bucket is some(held) {
    held < books.buckets.size and books.buckets[held].tiler == tiler
  })
    and if @patch is some(open) {
      open < books.patches.size and books.buckets[books.patches[open].bucket].tiler == tiler
    }
}

// If they watch the clocks, a tile that they're laying will be down within both limits.
spec fn Worker.will_be_in_time(self, task: Task, books: Ledger) -> Bool {
  if @allowance is not none and task.activity is :laying(..) and @patch is some(open) {
    patch = books.patches[open]
    task.to - patch.spread_at <= books.limits.patch
      and task.to - books.buckets[patch.bucket].mixed_at <= books.limits.bucket
  }
}

// If they're hurrying a tile, they watch the clocks, and it's all that's uncovered of their patch.
spec fn Worker.hurries_only_a_last_tile(self, task: Task, books: Ledger) -> Bool {
  if task.activity is :laying(tile, some(_)) {
    @allowance is not none and @patch is some(open) and books.patches[open].uncovered == [tile]
  }
}

fn Site.new(job: Job, what_if: WhatIf) -> Site {
  floor = job.floor()
  routes = floor.routes(job.crew.size)
  workers = List.filled_by(routes.size, tiler => {
    allowance = watching.allowance_for(job, what_if, job.crew[tiler])
    Worker { route: routes[tiler], stops_to_come: stops.of_tiler(job, tiler), allowance }
  })

  shifts = List.filled(workers.size, List<Task>())
  closing = Ledger(job.limits(what_if))
  finish = job.start.seconds()
  Site { day: Day { job, what_if, floor, shifts, events: [], closing, finish }, workers }
}

fn Site.first_to_finish(self) -> (Size, Task)? {
  claim if result is some((tiler, task)) { @workers[tiler].task == task and @is_next_to_end(task) }
  claim if result is some((tiler, task)) {
    tiler < @workers.size and @workers[tiler].will_be_in_time(task, @day.closing)
  }

  var busy = List<(Size, Task)>()
  for tiler, worker in @workers {
    invariant every i in 0..tiler {
      if @workers[i].task is some(task) { busy.any(it => it.1.to == task.to) }
    }

    if worker.task is some(task) { busy.push((tiler, task)) }
  }

  busy.min_by(((_, task)) => task.to)
}

spec fn Site.is_next_to_end(self, task: Task) -> Bool {
  @day.finish <= task.to and every worker in @workers {
    if worker.task is some(other) { task.to <= other.to }
  }
}

fn Site.begin_next(edit self, tiler: Size, now: Seconds) {
  proved require now == @day.finish

  claim identical(@day, old @day)

  activity = @choose(tiler, now) else return
  to = now + timing.time_for(@day.job, @day.job.crew[tiler], activity)
  if activity is :sawing(_) { @saw_free_at = to - @day.job.walk_seconds }
  @workers[tiler].task = Task { activity, from: now, to }
}

// It's none when the tiler has nothing left to do.
fn Site.choose(self, tiler: Size, now: Seconds) -> Activity? {
  // Nobody stops early, leaves a patch open for a break, or goes home with tiles or a bucket left.
  spec them = @workers[tiler]
  claim if result is some(:stopped(stop)) { can_take(them, @day.job, stop, now) }
  claim if result is none { them.route.is_empty() and them.bucket is none }

  // While there are tiles to lay, a stop that can be taken gives way only to one that's ahead of it
  // in the queue, or to the cuts that open the day. So a break that has to wait holds nothing back.
  claim every stop: Stop {
    if can_take(them, @day.job, stop, now) and not them.route.is_empty() {
      result is some(:cutting_ahead(_))
        or (result is some(:stopped(taken))
          and queue_place(@day.job, taken) <= queue_place(@day.job, stop))
    }
  }

  // While there are tiles to lay, a tiler who isn't watching throws mortar away just when it looks
  // bad, and one who is, just when the next tile wouldn't be in time and can't be hurried.
  spec books = @day.closing
  claim if them.patch is some(open) and result is some(:scraping(..) | :laying(..) | :sawing(_)) {
    (result is some(:scraping(..)))
      == (is_out_of_time(books, open, them.allowance, now) and not @can_hurry(tiler, open, now))
  }

  claim if them.bucket is some(held)
      and not them.route.is_empty()
      and result is some(:washing(..) | :spreading(_)) {
    it = books.buckets[held]
    is_too_old = must_dump(@day, them.allowance, now - it.mixed_at)
    (result is some(:washing(..)))
      == (is_too_old or it.mortar < mortar_for(@day.floor, them.route[..1]))
  }

  worker = @workers[tiler]
  if now == @day.start() and @day.what_if.cuts_beforehand {
    cuts = @day.floor.tiles.count(tile => tile.needs_cut)
    if cuts > 0 { return :cutting_ahead(cuts) }
  }

  if worker.route.is_empty() {
    return :washing(@day.closing.buckets[try worker.bucket].mortar, none)
  }

  has_open_patch = worker.patch is not none
  if stops.next(@day.job, worker.stops_to_come, has_open_patch, now) is some(stop) {
    return :stopped(stop)
  }

  if worker.patch is some(patch) { @cover(tiler, patch, now) } else { @prepare(worker, now) }
}

// The minute at which a stop falls due, and then its turn in a tie.
spec fn queue_place(job: Job, stop: Stop) -> (Int, Int) {
  match stop {
    :phone_call => (Int(job.phone_due), 1)
    :coffee => (Int(job.coffee_due), 2)
    :delivery => (Int(job.delivery_due), 3)
    :lunch => (Int(job.lunch_due), 4)
  }
}

spec fn can_take(worker: Worker, job: Job, stop: Stop, now: Seconds) -> Bool {
  worker.stops_to_come.has(stop)
    and queue_place(job, stop).0 * 60 <= now
    and (worker.patch is none or stop is :phone_call | :delivery)
}

spec fn is_out_of_time(books: Ledger, open: Size, allowance: Allowance?, now: Seconds) -> Bool {
  patch_age = now - books.patches[open].spread_at
  bucket_age = now - books.buckets[books.patches[open].bucket].mixed_at
  seconds = allowance else return patch_age > 2 * books.limits.patch
  patch_age + seconds > books.limits.patch or bucket_age + seconds > books.limits.bucket
}

// They're watching, one tile is left, it needs no trip to the saw, and hurrying would get it down
// within both limits.
spec fn Site.can_hurry(self, tiler: Size, open: Size, now: Seconds) -> Bool {
  (books, patch) = (@day.closing, @day.closing.patches[open])
  [tile] = patch.uncovered else return false
  down_at = now + 3 * @day.job.crew[tiler].lay_seconds / 4
  @workers[tiler].allowance is not none
    and (not @day.floor.tiles[tile].needs_cut or @day.what_if.cuts_beforehand or @cut.has(tile))
    and down_at - patch.spread_at <= books.limits.patch
    and down_at - books.buckets[patch.bucket].mixed_at <= books.limits.bucket
}

spec fn must_dump(today: Day, allowance: Allowance?, bucket_age: Int) -> Bool {
  seconds = allowance else return 4 * bucket_age > 5 * today.closing.limits.bucket
  not watching.is_in_time(today.job, today.closing.limits, seconds, bucket_age, 1)
}

// What to do with a patch that's open.
fn Site.cover(self, tiler: Size, number: Size, now: Seconds) -> Activity {
  // A patch that's out of time has its last tile hurried if it can be, and is otherwise scraped up.
  spec allowed = @workers[tiler].allowance
  spec is_pressed = is_out_of_time(@day.closing, number, allowed, now)
  claim (result is :laying(_, some(_))) == (is_pressed and @can_hurry(tiler, number, now))
  claim (result is :scraping(..)) == (is_pressed and not @can_hurry(tiler, number, now))

  // Only a watching tiler names a clock, and a hurry names the one that a scrape would have.
  spec open = @day.closing.patches[number]
  claim if result is :scraping(_, clock) | :laying(_, clock) {
    if allowed is some(seconds) {
      clock == watching.runs_out_before(@day.closing, open, now + seconds)
    } else {
      clock is none
    }
  }

  patch = @day.closing.patches[number]
  if @workers[tiler].allowance is some(seconds) {
    if watching.runs_out_before(@day.closing, patch, now + seconds) is some(clock) {
      // After a stop or a saw trip it can be too late even to hurry, and the tile would be
      // doubtful.
      down_at = now + timing.time_to_hurry(@day.job.crew[tiler])
      is_in_time = down_at <= @day.closing.good_until(patch)
      if patch.uncovered is [last] and not @needs_saw(last) and is_in_time {
        return :laying(last, clock)
      }

      return :scraping(mortar_for(@day.floor, patch.uncovered), clock)
    }
  } else if (now - patch.spread_at) * 100 > @day.closing.limits.patch * crusted_patch_percent {
    return :scraping(mortar_for(@day.floor, patch.uncovered), none)
  }

  if not @needs_saw(patch.uncovered[0]) { return :laying(patch.uncovered[0], none) }
  wait = max(0, @saw_free_at - (now + @day.job.walk_seconds))
  :sawing(Trip { tiles: patch.uncovered.filter(tile => @needs_saw(tile)), wait })
}

fn Site.needs_saw(self, tile: Size) -> Bool {
  @day.floor.tiles[tile].needs_cut and not @day.what_if.cuts_beforehand and not @cut.has(tile)
}

// What to do between patches.
fn Site.prepare(self, worker: Worker, now: Seconds) -> Activity {
  // A bucket is dumped just when it's too low for a tile, or too old. Only a watching tiler names
  // its clock, and only if it isn't too low.
  claim (result is :mixing(_)) == (worker.bucket is none)
  claim if worker.bucket is some(held) and not worker.route.is_empty() {
    it = @day.closing.buckets[held]
    if it.mortar < mortar_for(@day.floor, worker.route[..1]) {
      result == :washing(it.mortar, none)
    } else if must_dump(@day, worker.allowance, now - it.mixed_at) {
      result == :washing(it.mortar, if worker.allowance is none { none } else { :bucket })
    } else {
      result is :spreading(_)
    }
  }

  // A watching tiler only spreads for what would all be laid in time.
  claim if result is :spreading(spread)
      and worker.allowance is some(seconds)
      and worker.bucket is some(held) {
    bucket_age = now - @day.closing.buckets[held].mixed_at
    watching.is_in_time(@day.job, @day.closing.limits, seconds, bucket_age, spread.size)
  }

  number = worker.bucket else return :mixing(batch_for(@day, worker.route))
  bucket = @day.closing.buckets[number]
  tiles = next_patch(@day, worker.route, bucket.mortar)
  if tiles.is_empty() { return :washing(bucket.mortar, none) }

  (age, limits) = (now - bucket.mixed_at, @day.closing.limits)
  if worker.allowance is some(allowance) {
    count = watching.tiles_in_time(@day.job, limits, allowance, age, tiles.size)
    if count == 0 { :washing(bucket.mortar, :bucket) } else { :spreading(tiles[..count]) }
  } else {
    is_stiff = age * 100 > limits.bucket * stiff_bucket_percent
    if is_stiff { :washing(bucket.mortar, none) } else { :spreading(tiles) }
  }
}

// A task changes the books at the moment that it ends.
fn Site.complete(edit self, tiler: Size, task: Task) {
  proved require @is_next_to_end(task)
  proved require @workers[tiler].will_be_in_time(task, @day.closing)
  proved require @workers[tiler].hurries_only_a_last_tile(task, @day.closing)

  claim @day.finish == task.to
  claim @day.job == old @day.job and @day.what_if == old @day.what_if
  claim @day.closing.limits == old @day.closing.limits

  // The plan is drawn from the events, and the stories and the cards from the closing books. Both
  // get a task's tile, on the tiler's own patch, as the task ends.
  claim if task.activity is :laying(tile, _) and old @workers[tiler].patch is some(patch) {
    @day.events == old @day.events + [Event { at: task.to, change: :lay(patch, tile) }]
      and @day.closing.laid.last() is some(it)
      and (it.tile, it.patch, it.laid_at) == (tile, patch, task.to)
  }

  if @change_made_by(tiler, task.activity) is some(change) {
    event = Event { at: task.to, change }

    // allow(slow-guard): The check only looks through the few tiles of one patch.
    @day.closing.record(event)
    @day.events.push(event)
  }

  @workers[tiler].move_on(task.activity, @day.closing)
  if task.activity is :sawing(trip) {
    for tile in trip.tiles { _ = @cut.add(tile) }
  }

  @day.shifts[tiler].push(task)
  @day.finish = task.to
}

fn Site.change_made_by(self, tiler: Size, activity: Activity) -> Change? {
  worker = @workers[tiler]
  match activity {
    :mixing(mortar) => :mix(tiler, mortar)
    :spreading(tiles) => :spread(worker.bucket_in_hand(), tiles, mortar_for(@day.floor, tiles))
    :laying(tile, _) => :lay(worker.open_patch(), tile)
    :scraping(mortar, _) => :scrape(worker.open_patch(), mortar)
    :washing(..) => :discard(worker.bucket_in_hand())
    :cutting_ahead(_) | :sawing(_) | :stopped(_) => none
  }
}

fn Worker.bucket_in_hand(self) -> Size { @bucket else panic("the tiler has no bucket") }
fn Worker.open_patch(self) -> Size { @patch else panic("the tiler has no open patch") }

fn Worker.move_on(edit self, done: Activity, books: Ledger) {
  @task = none
  match done {
    :mixing(_) => @bucket = books.buckets.size - 1
    :spreading(_) => @patch = books.patches.size - 1
    :laying(tile, _) => {
      @route.retain(other => other != tile)
      if books.patches[@open_patch()].uncovered.is_empty() { @patch = none }
    }
    :scraping(..) => @patch = none
    :washing(..) => @bucket = none
    :stopped(stop) => @stops_to_come.retain(other => other != stop)
    :cutting_ahead(_) | :sawing(_) => {}
  }
}
