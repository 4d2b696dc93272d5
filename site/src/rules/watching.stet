// What a tiler who watches the clocks does in place of habits.stet. They go by what can still be
// laid in time. They foresee no stop or saw trip, and exactly on a limit is in time.
import ./day { Activity, Day }
import ./job { Job, Name, Tiler, WhatIf }
import ./ledger { Bucket, Ledger, Limits, MortarClock, Patch, Seconds }
import ./mortar { mortar_for }
import ./timing

// The time that a watching tiler allows for each tile, which covers the most awkward one.
pub type Allowance = Seconds where it > 0

// It's none for a tiler who isn't watching.
pub fn allowance_for(job: Job, what_if: WhatIf, tiler: Tiler) -> Allowance? {
  // With the switch on, everyone watches who could fit one tile from a just-mixed bucket.
  spec wanted = tiler.lay_seconds + tiler.lay_seconds / 5
  claim (result is not none) == (what_if.watches_clocks and has_time_to_watch(job, what_if, tiler))
  claim if result is some(seconds) { seconds == wanted }

  allowance = timing.slowest_laying(tiler)
  can_watch = fits(job, job.limits(what_if), allowance, 0, 1)
  if what_if.watches_clocks and can_watch { allowance } else { none }
}

// The tilers who are asked to watch the clocks, but for whom the limits are too short.
pub fn unable(job: Job, what_if: WhatIf) -> List<Name> {
  claim every name: Name {
    result.has(name) == any tiler in job.crew {
      tiler.name == name and what_if.watches_clocks and not has_time_to_watch(job, what_if, tiler)
    }
  }

  if not what_if.watches_clocks { return [] }
  job.crew.filter(tiler => allowance_for(job, what_if, tiler) is none).map(tiler => tiler.name)
}

// What they do about the age of an open patch. It's none if they carry on as usual.
pub fn mind_the_patch(
  today: Day,
  tiler: Tiler,
  allowance: Allowance,
  patch: Patch,
  next_needs_saw: Bool,
  now: Seconds,
) -> Activity? {
  clock = try runs_out_before(today.closing, patch, now + allowance)

  // After a stop or a saw trip it can be too late even to hurry, and the tile would be doubtful.
  has_time_to_hurry = now + timing.time_to_hurry(tiler) <= today.closing.good_until(patch)
  if patch.uncovered is [last] and not next_needs_saw and has_time_to_hurry {
    return :laying(last, clock)
  }

  :scraping(mortar_for(today.floor, patch.uncovered), clock)
}

// The first of a patch's clocks to run out, if a tile that went down at `time` would be too late.
pub fn runs_out_before(books: Ledger, patch: Patch, time: Seconds) -> MortarClock? {
  spec bucket_ends = books.buckets[patch.bucket].mixed_at + books.limits.bucket
  spec patch_ends = patch.spread_at + books.limits.patch
  claim (result is not none) == (time > bucket_ends or time > patch_ends)
  claim if result is some(clock) { (clock == :bucket) == (bucket_ends < patch_ends) }

  if time > books.good_until(patch) { books.first_to_run_out(patch) } else { none }
}

// `tiles` is the usual next patch, which the bucket has enough for.
pub fn spread_or_dump(
  today: Day,
  allowance: Allowance,
  bucket: Bucket,
  tiles: [Size],
  now: Seconds,
) -> Activity {
  age = now - bucket.mixed_at
  count = tiles_in_time(today.job, today.closing.limits, allowance, age, tiles.size)
  if count == 0 { :washing(bucket.mortar, :bucket) } else { :spreading(tiles[..count]) }
}

// How many tiles of the usual patch to spread for, from a bucket of this age.
fn tiles_in_time(
  job: Job,
  limits: Limits,
  allowance: Allowance,
  bucket_age: Seconds,
  usual: Size,
) -> Size {
  // It's the most tiles that would all be laid in time.
  claim result <= usual
  claim every fewer in 1..=result { is_in_time(job, limits, allowance, bucket_age, fewer) }
  claim every more in result + 1..=usual {
    not is_in_time(job, limits, allowance, bucket_age, more)
  }

  var count = usual
  while count > 0 and not fits(job, limits, allowance, bucket_age, count) { count -= 1 }
  count
}

fn fits(job: Job, limits: Limits, allowance: Allowance, bucket_age: Seconds, count: Size) -> Bool {
  laying = count * allowance
  laying <= limits.patch and bucket_age + job.time_to_spread(count) + laying <= limits.bucket
}

// README.md's rule. It calls none of the code above, so that one slip can't change both.
pub spec fn is_in_time(
  job: Job,
  limits: Limits,
  allowance: Int,
  bucket_age: Int,
  tiles: Int,
) -> Bool {
  spread_at = bucket_age + job.set_up_seconds + tiles * job.spread_seconds
  last_laid_at = spread_at + tiles * allowance
  last_laid_at - spread_at <= limits.patch and last_laid_at <= limits.bucket
}

pub spec fn has_time_to_watch(job: Job, what_if: WhatIf, tiler: Tiler) -> Bool {
  is_in_time(job, job.limits(what_if), tiler.lay_seconds + tiler.lay_seconds / 5, 0, 1)
}
