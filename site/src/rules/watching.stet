// How a tiler who watches the clocks judges what can still be laid in time. They foresee no stop or
// saw trip, and exactly on a limit is in time.
import ./day { Culprit }
import ./job { Job, Name, Tiler, WhatIf }
import ./ledger { Ledger, Limits, Patch, Seconds }

// The time that a watching tiler allows for each tile. It's none for one who isn't watching.
pub fn allowance_for(job: Job, what_if: WhatIf, tiler: Tiler) -> Seconds? {
  allowance = tiler.lay_seconds * 120 / 100
  can_watch = fits(job, job.limits(what_if), allowance, 0, 1)
  if what_if.watches_clocks and can_watch { allowance } else { none }
}

// The tilers who are asked to watch the clocks, but for whom the limits are too short.
pub fn unable(job: Job, what_if: WhatIf) -> List<Name> {
  if not what_if.watches_clocks { return [] }
  job.crew.filter(tiler => allowance_for(job, what_if, tiler) is none).map(tiler => tiler.name)
}

// How many tiles of the usual patch to spread for, from a bucket of this age.
pub fn tiles_in_time(
  job: Job,
  limits: Limits,
  allowance: Seconds,
  bucket_age: Seconds,
  usual: Size,
) -> Size {
  var count = usual
  while count > 0 and not fits(job, limits, allowance, bucket_age, count) { count -= 1 }
  count
}

fn fits(job: Job, limits: Limits, allowance: Seconds, bucket_age: Seconds, count: Size) -> Bool {
  laying = count * allowance
  laying <= limits.patch and bucket_age + job.time_to_spread(count) + laying <= limits.bucket
}

// The first of a patch's clocks to run out, if a tile that went down at `time` would be too late.
pub fn runs_out_before(books: Ledger, patch: Patch, time: Seconds) -> Culprit? {
  good_until = books.good_until(patch)
  if time <= good_until { return none }
  if good_until == patch.spread_at + books.limits.patch { :patch } else { :bucket }
}
