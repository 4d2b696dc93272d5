import ./crew
import ./day { Activity, Trip }
import ./job { Job, Tiler, WhatIf }
import ./ledger { Limits }
import ./words

fn blame(job: Job, name: Str) -> Text? {
  today = crew.work(job, WhatIf {})
  found = try behind(today, try today.floor.tiles.find_where(tile => tile.name() == name))
  doing = words.doing(found.delay.activity, today.floor)
  "{job.crew[found.tiler].name}'s {found.culprit.name}: {doing} at {words.time_of_day(found.delay.from)}"
}

test "a late tile is put down to the longest hold-up on the clock that ran out" {
  expect blame(Job {}, "B6") is none
  expect blame(Job {}, "B7") == "Marta's patch: Saw trip with 8 tiles at 08:12"
  expect blame(Job {}, "E2") == "Marta's patch: On the phone at 09:10"

  // This bucket also sat through coffee and three trips to the saw.
  expect blame(Job {}, "H13") == "Dev's bucket: Unloading a delivery at 10:51"
}

test "a patch or a bucket that was too large is blamed itself" {
  // Marta's second patch has no hold-up, and takes her over 14 minutes.
  expect blame(Job { patch_limit_minutes: 13 }, "D4")
    == "Marta's patch: Spreading for 9 tiles at 08:36"

  shift = [
    Task { activity: :mixing(20.0), from: 0, to: 10 },
    Task { activity: :stopped(:coffee), from: 10, to: 15 },
    Task { activity: :laying(0, none), from: 15, to: 115 },
  ]

  expect delay_in(shift, 10, Reading { age: 105, limit: 95 }) == shift[1]
  expect delay_in(shift, 10, Reading { age: 105, limit: 94 }) == shift[0]
}

test "a hold-up isn't blamed if the mortar was already past its limit" {
  shift = [
    Task { activity: :spreading([0]), from: 0, to: 10 },
    Task { activity: :stopped(:phone_call), from: 10, to: 35 },
    Task { activity: :stopped(:delivery), from: 35, to: 70 },
    Task { activity: :laying(0, none), from: 70, to: 75 },
  ]

  expect delay_in(shift, 10, Reading { age: 65, limit: 20 }) == shift[1]
  expect delay_in(shift, 10, Reading { age: 65, limit: 40 }) == shift[2]
}

test "a hold-up that begins right on the limit can be blamed, since the mortar is still good" {
  // Dev's patch is ready at 09:17:52, and he leaves for the saw just six minutes later.
  expect blame(Job { patch_limit_minutes: 6 }, "D16")
    == "Dev's patch: Saw trip with 1 tile at 09:23"
}

test "saw trips, stops and scraping are hold-ups, and the first of two equal ones is blamed" {
  activity = each(
    Activity.sawing(Trip { tiles: [0], wait: 0 }),
    Activity.stopped(:lunch),
    Activity.scraping(1.0, none),
  )
  shift = [
    Task { activity: :mixing(20.0), from: 0, to: 10 },
    Task { activity: :spreading([0]), from: 10, to: 40 },
    Task { activity, from: 40, to: 50 },
    Task { activity: :stopped(:coffee), from: 50, to: 60 },
    Task { activity: :laying(0, none), from: 60, to: 90 },
  ]

  expect delay_in(shift, 10, Reading { age: 80, limit: 70 }) == shift[2]
}

test "when both clocks have run out, the first to do so is blamed" {
  // The bucket is four minutes older than the patch, whose limit is 20 minutes.
  expect blame(Job { bucket_limit_minutes: 23 }, "C8")?.starts_with("Marta's bucket") == true
  expect blame(Job { bucket_limit_minutes: 25 }, "C8")?.starts_with("Marta's patch") == true
}

test "when both clocks run out in the same second, the patch is blamed" {
  // The bucket is ready at 08:08 and the patch at 08:12, so both reach their limits at 08:32.
  expect blame(Job { bucket_limit_minutes: 24 }, "B7")
    == "Marta's patch: Saw trip with 8 tiles at 08:12"
}

test "14 of the example's doubtful tiles have both causes in warmer air, and none without it" {
  (warmer_air, doubtful, with_both) = each((true, 95, 14), (false, 31, 0))
  today = crew.work(Job {}, WhatIf { warmer_air })
  findings = today.closing.laid.filter_map(laid => behind(today, laid.tile))
  expect findings.size == doubtful
  expect findings.count(it => it.blame is :hold_up_and_size(_)) == with_both
  expect findings.all(it => it.blame is not :laying(_) | :hold_up_and_laying(_))
}

// README.md's rule, worked with a stopwatch. `shift` ends with the laying of a late tile, and the
// answer is the clock that ran out, the task that started it, the task that's blamed, and any
// overrun of steady work that's named beside a hold-up.
fn blame_by_stopwatch(shift: [Task], limits: Limits) -> (MortarClock, Task, Task, Seconds?)? {
  mix = try shift.find_last_where(task => task.activity is :mixing(_))
  spread = try shift.find_last_where(task => task.activity is :spreading(_))
  (culprit, first, limit) = if shift[mix].to + limits.bucket < shift[spread].to + limits.patch {
    (MortarClock.bucket, mix, limits.bucket)
  } else {
    (MortarClock.patch, spread, limits.patch)
  }

  var stopwatch = 0, steady = 0, longest = 0, blamed = shift[first]
  for task in shift[first + 1..] {
    length = task.to - task.from
    if task.activity is :spreading(_) | :laying(..) {
      steady += length
    } else if stopwatch <= limit and length > longest {
      longest = length
      blamed = task
    }

    stopwatch += length
  }

  overrun = steady - limit
  if overrun > longest { return (culprit, shift[first], shift[first], none) }
  (culprit, shift[first], blamed, if overrun > 0 { some(overrun) } else { none })
}

fn expect_the_right_blame(job: Job, what_if: WhatIf) {
  today = crew.work(job, what_if)
  for laid in today.closing.laid {
    found = behind(today, laid.tile)
    expect (found is not none) == laid.is_flagged
    finding = found else continue
    shift = today.shifts[finding.tiler]
    expect shift.has(finding.delay) and finding.delay.to < laid.laid_at

    until_laid = shift.filter(task => task.to <= laid.laid_at)
    expect until_laid.last()?.activity == :laying(laid.tile, none) and finding.laid == laid
    (culprit, starter, cause, overrun) = blame_by_stopwatch(until_laid, job.limits(what_if))
      else panic("a tile was laid without mortar")
    expect (finding.culprit, finding.started_at, finding.delay) == (culprit, starter.to, cause)

    // No smaller patch would have saved a tile whose own laying outlasted the patch's limit.
    laying = until_laid[until_laid.size - 1]
    excess = laying.to - laying.from - job.limits(what_if).patch
    if culprit == :patch and excess > 0 {
      expect finding.blame
        == if cause == starter { :laying(excess) } else { :hold_up_and_laying(excess) }
    } else if overrun is some(seconds) {
      expect finding.blame == :hold_up_and_size(seconds)
    } else {
      expect finding.blame == if cause == starter { :size } else { :hold_up }
    }
  }
}

test "every flagged tile is put down to the delay that the rule names" (job: Job, what_if: WhatIf) {
  set_time_limit(120s)
  expect_the_right_blame(job, what_if)
}

// Generated jobs tend to extremes, so these stay close to the example.
test "the blame follows the rule on the example job, whatever its patch limit" {
  expect_the_right_blame(Job { patch_limit_minutes: each(5..=30) }, WhatIf {})
}

test "the blame follows the rule on the example job, whatever its bucket limit" {
  expect_the_right_blame(Job { bucket_limit_minutes: each(20..=130) }, WhatIf {})
}

// With these figures the bucket's clock is often the first to run out, and is then blamed as usual.
test "the blame follows the rule when a tile takes about as long as the patch's limit" {
  slow = [Tiler { id: 1, name: "Al", lay_seconds: each(250, 251, 300) }]
  job = Job {
    crew: slow,
    patch_tiles: 2,
    patch_limit_minutes: 5,
    bucket_limit_minutes: each(20, 120),
  }

  expect_the_right_blame(job, WhatIf { smaller_patches: each(false, true) })
}

// Few generated jobs have a tiler who's slower than the patch's limit, so this one always has.
test "no patch is called too big for its first tile" (job: Job, what_if: WhatIf) {
  set_time_limit(120s)
  crew_of_one = [Tiler { id: 1, name: "Al", lay_seconds: 300 }]
  today = crew.work(Job { ..job, crew: crew_of_one, patch_limit_minutes: 5 }, what_if)
  for i, laid in today.closing.laid {
    found = behind(today, laid.tile) else continue
    is_first = i == 0 or today.closing.laid[i - 1].patch != laid.patch
    if is_first and found.culprit == :patch {
      expect found.blame is not :size | :hold_up_and_size(_)
    }
  }
}
