// What a tiler does next. When the age of the mortar comes into it, the choice is made by
// habits.stet or by watching.stet, and the claims here hold both to README.md's rules.
part of crew

// It's none when the tiler has nothing left to do.
fn Site.choose(self, tiler: Size, now: Seconds) -> Activity? {
  // Nobody stops early, leaves a patch open for a break, or goes home with tiles or a bucket left.
  spec them = @workers[tiler]
  claim if result is some(:stopped(stop)) { can_take(them, @day.job, stop, now) }
  claim if result is none { them.route.is_empty() and them.bucket is none }

  // While there are tiles to lay, a stop that can be taken gives way only to one that's ahead of it
  // in the queue, or to the cuts that open the day. So a break that has to wait holds nothing back.
  claim every stop: Stop {
    if can_take(them, @day.job, stop, now) and not them.route.is_empty() {
      result is some(:cutting_ahead(_))
        or (result is some(:stopped(taken))
          and queue_place(@day.job, taken) <= queue_place(@day.job, stop))
    }
  }

  // While there are tiles to lay, a tiler who isn't watching throws mortar away just when it looks
  // bad, and one who is, just when the next tile wouldn't be in time and can't be hurried.
  spec books = @day.closing
  claim if them.patch is some(open) and result is some(:scraping(..) | :laying(..) | :sawing(_)) {
    (result is some(:scraping(..)))
      == (is_out_of_time(books, open, them.allowance, now) and not @can_hurry(tiler, open, now))
  }

  claim if them.bucket is some(held)
      and not them.route.is_empty()
      and result is some(:washing(..) | :spreading(_)) {
    it = books.buckets[held]
    is_too_old = must_dump(@day, them.allowance, now - it.mixed_at)
    (result is some(:washing(..)))
      == (is_too_old or it.mortar < mortar_for(@day.floor, them.route[..1]))
  }

  worker = @workers[tiler]
  if now == @day.start() and @day.what_if.cuts_beforehand {
    cuts = @day.floor.tiles.count(tile => tile.needs_cut)
    if cuts > 0 { return :cutting_ahead(cuts) }
  }

  if worker.route.is_empty() {
    return :washing(@day.closing.buckets[try worker.bucket].mortar, none)
  }

  has_open_patch = worker.patch is not none
  if stops.next(@day.job, worker.stops_to_come, has_open_patch, now) is some(stop) {
    return :stopped(stop)
  }

  if worker.patch is some(patch) { @cover(tiler, patch, now) } else { @prepare(worker, now) }
}

// What to do with a patch that's open.
fn Site.cover(self, tiler: Size, number: Size, now: Seconds) -> Activity {
  // A patch that's out of time has its last tile hurried if it can be, and is otherwise scraped up.
  spec allowed = @workers[tiler].allowance
  spec is_pressed = is_out_of_time(@day.closing, number, allowed, now)
  claim (result is :laying(_, some(_))) == (is_pressed and @can_hurry(tiler, number, now))
  claim (result is :scraping(..)) == (is_pressed and not @can_hurry(tiler, number, now))

  // Only a watching tiler names a clock, and a hurry names the one that a scrape would have.
  spec open = @day.closing.patches[number]
  claim if result is :scraping(_, clock) | :laying(_, clock) {
    if allowed is some(seconds) {
      clock == watching.runs_out_before(@day.closing, open, now + seconds)
    } else {
      clock is none
    }
  }

  patch = @day.closing.patches[number]
  next = patch.uncovered[0]
  remedy = if @workers[tiler].allowance is some(allowance) {
    watching.mind_the_patch(@day, @day.job.crew[tiler], allowance, patch, @needs_saw(next), now)
  } else {
    habits.mind_the_patch(@day, patch, now)
  }

  if remedy is some(activity) { return activity }
  if not @needs_saw(next) { return :laying(next, none) }
  wait = max(0, @saw_free_at - (now + @day.job.walk_seconds))
  :sawing(Trip { tiles: patch.uncovered.filter(tile => @needs_saw(tile)), wait })
}

fn Site.needs_saw(self, tile: Size) -> Bool {
  @day.floor.tiles[tile].needs_cut and not @day.what_if.cuts_beforehand and not @cut.has(tile)
}

// What to do between patches.
fn Site.prepare(self, worker: Worker, now: Seconds) -> Activity {
  // A bucket is dumped just when it's too low for a tile, or too old. Only a watching tiler names
  // its clock, and only if it isn't too low.
  claim (result is :mixing(_)) == (worker.bucket is none)
  claim if worker.bucket is some(held) and not worker.route.is_empty() {
    it = @day.closing.buckets[held]
    if it.mortar < mortar_for(@day.floor, worker.route[..1]) {
      result == :washing(it.mortar, none)
    } else if must_dump(@day, worker.allowance, now - it.mixed_at) {
      result == :washing(it.mortar, if worker.allowance is none { none } else { :bucket })
    } else {
      result is :spreading(_)
    }
  }

  // A watching tiler only spreads for what would all be laid in time.
  claim if result is :spreading(spread)
      and worker.allowance is some(seconds)
      and worker.bucket is some(held) {
    bucket_age = now - @day.closing.buckets[held].mixed_at
    watching.is_in_time(@day.job, @day.closing.limits, seconds, bucket_age, spread.size)
  }

  number = worker.bucket else return :mixing(batch_for(@day, worker.route))
  bucket = @day.closing.buckets[number]
  tiles = next_patch(@day, worker.route, bucket.mortar)
  if tiles.is_empty() { return :washing(bucket.mortar, none) }

  if worker.allowance is some(allowance) {
    watching.spread_or_dump(@day, allowance, bucket, tiles, now)
  } else {
    habits.spread_or_dump(@day, bucket, tiles, now)
  }
}

// The rest of this file words the rules for the claims, apart from the code that they check.

// The minute at which a stop falls due, and then its turn in a tie.
spec fn queue_place(job: Job, stop: Stop) -> (Int, Int) {
  match stop {
    :phone_call => (Int(job.phone_due), 1)
    :coffee => (Int(job.coffee_due), 2)
    :delivery => (Int(job.delivery_due), 3)
    :lunch => (Int(job.lunch_due), 4)
  }
}

spec fn can_take(worker: Worker, job: Job, stop: Stop, now: Seconds) -> Bool {
  worker.stops_to_come.has(stop)
    and queue_place(job, stop).0 * 60 <= now
    and (worker.patch is none or stop is :phone_call | :delivery)
}

spec fn is_out_of_time(books: Ledger, open: Size, allowance: Allowance?, now: Seconds) -> Bool {
  patch_age = now - books.patches[open].spread_at
  bucket_age = now - books.buckets[books.patches[open].bucket].mixed_at
  seconds = allowance else return patch_age > 2 * books.limits.patch
  patch_age + seconds > books.limits.patch or bucket_age + seconds > books.limits.bucket
}

// They're watching, one tile is left, it needs no trip to the saw, and hurrying would get it down
// within both limits.
spec fn Site.can_hurry(self, tiler: Size, open: Size, now: Seconds) -> Bool {
  (books, patch) = (@day.closing, @day.closing.patches[open])
  [tile] = patch.uncovered else return false
  down_at = now + 3 * @day.job.crew[tiler].lay_seconds / 4
  @workers[tiler].allowance is not none
    and (not @day.floor.tiles[tile].needs_cut or @day.what_if.cuts_beforehand or @cut.has(tile))
    and down_at - patch.spread_at <= books.limits.patch
    and down_at - books.buckets[patch.bucket].mixed_at <= books.limits.bucket
}

spec fn must_dump(today: Day, allowance: Allowance?, bucket_age: Int) -> Bool {
  seconds = allowance else return 4 * bucket_age > 5 * today.closing.limits.bucket
  not watching.is_in_time(today.job, today.closing.limits, seconds, bucket_age, 1)
}
