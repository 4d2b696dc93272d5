import ./crew
import ./job { Job, WhatIf }
import ./words

fn blame(job: Job, name: Str) -> Text? {
  today = crew.work(job, WhatIf {})
  found = try behind(today, try today.floor.tiles.find_where(tile => tile.name() == name))
  doing = words.doing(found.cause.activity, today.floor)
  "{job.crew[found.tiler].name}'s {found.culprit.name}: {doing} at {words.time_of_day(found.cause.from)}"
}

test "a late tile is put down to the longest hold-up on the clock that ran out" {
  expect blame(Job {}, "B6") is none
  expect blame(Job {}, "B7") == "Marta's patch: Saw trip with 8 tiles at 08:12"
  expect blame(Job {}, "E2") == "Marta's patch: On the phone at 09:10"

  // This bucket also sat through coffee and three trips to the saw.
  expect blame(Job {}, "H13") == "Dev's bucket: Unloading a delivery at 10:51"
}

test "a patch or a bucket that was too large is blamed itself" {
  // Marta's second patch has no hold-up, and takes her over 14 minutes.
  expect blame(Job { patch_limit_minutes: 13 }, "D4")
    == "Marta's patch: Spreading for 9 tiles at 08:36"

  shift = [
    Task { activity: :mixing(20.0), from: 0, to: 10 },
    Task { activity: :stopped(:coffee), from: 10, to: 15 },
    Task { activity: :laying(0), from: 15, to: 115 },
  ]

  expect cause_of(shift, 10, Reading { age: 105, limit: 95 }) == shift[1]
  expect cause_of(shift, 10, Reading { age: 105, limit: 94 }) == shift[0]
}

test "a hold-up isn't blamed if the mortar was already past its limit" {
  shift = [
    Task { activity: :spreading([0]), from: 0, to: 10 },
    Task { activity: :stopped(:phone_call), from: 10, to: 35 },
    Task { activity: :stopped(:delivery), from: 35, to: 70 },
    Task { activity: :laying(0), from: 70, to: 75 },
  ]

  expect cause_of(shift, 10, Reading { age: 65, limit: 20 }) == shift[1]
  expect cause_of(shift, 10, Reading { age: 65, limit: 40 }) == shift[2]
}

test "when both clocks have run out, the first to do so is blamed" {
  // The bucket is four minutes older than the patch, whose limit is 20 minutes.
  expect blame(Job { bucket_limit_minutes: 23 }, "C8")?.starts_with("Marta's bucket") == true
  expect blame(Job { bucket_limit_minutes: 25 }, "C8")?.starts_with("Marta's patch") == true
}

test "every flagged tile has a cause earlier in its tiler's day" (job: Job, what_if: WhatIf) {
  set_time_limit(120s)
  today = crew.work(job, what_if)
  for laid in today.closing.laid {
    found = behind(today, laid.tile)
    expect (found is not none) == laid.is_flagged
    finding = found else continue
    shift = today.shifts[finding.tiler]
    expect shift.has(finding.cause) and finding.cause.to < laid.laid_at
    expect shift.any(task => task.activity == :laying(laid.tile))
  }
}
