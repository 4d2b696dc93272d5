// The two clocks: the age of a bucket, and how long a patch has lain uncovered.
import ./ledger { LaidTile, Ledger, Patch, Seconds }

pub type Freshness = fresh | near_limit | over_limit

pub data Reading { age: Seconds, limit: Seconds }

pub fn Reading.is_over(self) -> Bool { @age > @limit }

// A clock is near its limit for the last quarter of its time.
pub fn Reading.freshness(self) -> Freshness {
  if @is_over() { :over_limit } else if @age * 4 > @limit * 3 { :near_limit } else { :fresh }
}

// What the bucket's clock and the patch's clock say of a patch's mortar at `time`.
pub fn of_patch(books: Ledger, patch: Patch, time: Seconds) -> (Reading, Reading) {
  (
    Reading { age: time - books.buckets[patch.bucket].mixed_at, limit: books.limits.bucket },
    Reading { age: time - patch.spread_at, limit: books.limits.patch },
  )
}

pub fn when_laid(books: Ledger, laid: LaidTile) -> (Reading, Reading) {
  // The clocks that are shown for a tile always bear out its flag.
  claim if books.laid.has(laid) {
    laid.is_flagged == (result.0.is_over() or result.1.is_over())
  }

  of_patch(books, books.patches[laid.patch], laid.laid_at)
}

pub fn worse_of(books: Ledger, patch: Patch, now: Seconds) -> Freshness {
  // Open mortar is shown as past its limit just when a tile laid on it would be flagged.
  claim (result == :over_limit) == (now > books.good_until(patch))

  (of_bucket, of_floor) = of_patch(books, patch, now)
  (first, second) = (of_bucket.freshness(), of_floor.freshness())
  if Int(first) > Int(second) { first } else { second }
}
