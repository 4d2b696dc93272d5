import ./job { Tiler }

fn tasks_of(worked: Day) -> List<Task> { worked.shifts.flat_map(shift => shift) }

fn expect_a_finished_floor(worked: Day) {
  laid = worked.closing.laid.map(it => it.tile)
  expect laid.sorted() == List.filled_by(worked.floor.tiles.size, i => Size(i))
  expect worked.closing.in_buckets() == 0.0
  expect worked.closing.on_floor() == mortar_for(worked.floor, laid)
  expect worked.ledger_at(worked.finish) == worked.closing
}

fn expect_unbroken_shifts(worked: Day) {
  for shift in worked.shifts {
    var now = day.start
    for task in shift {
      expect task.from == now and now < task.to <= worked.finish
      now = task.to
    }
  }

  times = worked.events.map(event => event.at)
  expect times == times.sorted() and times.last() == worked.finish
}

fn expect_fair_use_of_the_saw(worked: Day) {
  var turns = List<(Seconds, Seconds)>(), cut_at = Map<Size, Seconds>()
  for task in tasks_of(worked) {
    :sawing(trip) = task.activity else continue
    walk = worked.job.walk_seconds
    turns.push((task.from + walk + trip.wait, task.to - walk))
    for tile in trip.tiles {
      expect not cut_at.has(tile)
      cut_at[tile] = task.to
    }
  }

  turns.sort()
  for i in 1..turns.size { expect turns[i - 1].1 <= turns[i].0 }
  for laid in worked.closing.laid {
    was_cut = cut_at.get(laid.tile) is some(time) and time < laid.laid_at
    expect was_cut
      == (worked.floor.tiles[laid.tile].needs_cut and not worked.what_if.cuts_beforehand)
  }
}

// This follows each tiler with two stopwatches, and doesn't use the ledger's clocks.
fn expect_flags_by_stopwatch(worked: Day) {
  limits = worked.job.limits(worked.what_if)
  var late = List<Size>()
  for shift in worked.shifts {
    var bucket = 0, patch = 0
    for task in shift {
      bucket = if task.activity is :mixing(_) { 0 } else { bucket + task.length() }
      patch = if task.activity is :spreading(_) { 0 } else { patch + task.length() }
      if task.activity is :laying(tile) and (bucket > limits.bucket or patch > limits.patch) {
        late.push(tile)
      }
    }
  }

  expect worked.closing.flagged().map(it => it.tile).sorted() == late.sorted()
}

fn expect_a_sound_day(job: Job, what_if: WhatIf) {
  worked = work(job, what_if)
  expect_a_finished_floor(worked)
  expect_unbroken_shifts(worked)
  expect_fair_use_of_the_saw(worked)
  expect_flags_by_stopwatch(worked)
}

test "the usual job makes a sound day, however it's replayed" (what_if: WhatIf) {
  expect_a_sound_day(Job {}, what_if)
}

test "any job makes a sound day" (job: Job, what_if: WhatIf) {
  set_time_limit(120s)
  expect_a_sound_day(job, what_if)
}

test "the day ends even if every trip to the saw spoils the patch" {
  job = Job {
    width_cm: 800,
    depth_cm: 600,
    tile_cm: 30,
    crew: [Tiler { id: 1, name: "Slow", lay_seconds: 300 }],
    bucket_kilos: 3,
    patch_tiles: 24,
    air: 30,
    bucket_limit_minutes: 20,
    patch_limit_minutes: 5,
    walk_seconds: 300,
    cut_seconds: 300,
  }

  expect_a_sound_day(job, WhatIf { warmer_air: true })
}

test "a small kitchen begins as it does when it's worked out by hand" {
  crew: List<Tiler> = [Tiler { id: 1, name: "Ann" }, Tiler { id: 2, name: "Bo" }]
  job = Job { width_cm: 300, depth_cm: 240, tile_cm: 60, patch_tiles: 2, bucket_kilos: 10, crew }
  shifts = work(job, WhatIf {}).shifts

  // Both reach the saw together. Ann has A1 to cut, so Bo waits for that before cutting A3 and B3.
  expect shifts[0][..3].map(task => task.length()) == [480, 60 + 2 * 20, 90 + 50 + 90]
  expect shifts[1][..3].map(task => task.length()) == [480, 60 + 2 * 20, 90 + 50 + 2 * 50 + 90]
}

test "cutting beforehand takes its time out of the morning" {
  worked = work(Job {}, WhatIf { cuts_beforehand: true })

  // 27 tiles are cut at the walls, 11 at the counter and 14 at the island.
  for shift in worked.shifts {
    expect shift[0]
      == Task { activity: :cutting_ahead(52), from: day.start, to: day.start + 52 * 50 }
  }
}

test "every replay has the same stops" (what_if: WhatIf) {
  stops = work(Job {}, what_if).shifts.map(shift => {
    shift.filter_map(task => if task.activity is :stopped(stop) { stop } else { none })
  })

  expect stops[0] == [:phone_call, :coffee, :lunch]
  expect stops[1] == [:coffee, :delivery, :lunch]
}
