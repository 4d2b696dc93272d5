// The usual habits, of a tiler who isn't watching the clocks. They only throw mortar away once it
// looks bad, which is well after it has gone bad. watching.stet makes the same two choices for a
// tiler who is.
import ./day { Activity, Day }
import ./ledger { Bucket, Patch, Seconds }
import ./mortar { mortar_for }

// They notice these at a percentage of the limit.
const stiff_bucket_percent = 125
const crusted_patch_percent = 200

// What they do about the age of an open patch. It's none if they carry on as usual.
pub fn mind_the_patch(today: Day, patch: Patch, now: Seconds) -> Activity? {
  is_crusted = (now - patch.spread_at) * 100 > today.closing.limits.patch * crusted_patch_percent
  if is_crusted { :scraping(mortar_for(today.floor, patch.uncovered), none) } else { none }
}

// `tiles` is the next patch, which the bucket has enough for.
pub fn spread_or_dump(today: Day, bucket: Bucket, tiles: [Size], now: Seconds) -> Activity {
  is_stiff = (now - bucket.mixed_at) * 100 > today.closing.limits.bucket * stiff_bucket_percent
  if is_stiff { :washing(bucket.mortar, none) } else { :spreading(tiles) }
}
