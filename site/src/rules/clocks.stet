// The two clocks: the age of a bucket, and how long a patch has lain uncovered.
import ./day { Task }
import ./ledger { Bucket, LaidTile, Ledger, Patch, Seconds }

pub type Freshness = fresh | near_limit | over_limit

pub data Reading { age: Seconds, limit: Seconds }

pub fn Reading.is_over(self) -> Bool { @age > @limit }

// A clock is near its limit for the last quarter of its time.
pub fn Reading.freshness(self) -> Freshness {
  if @is_over() { :over_limit } else if @age * 4 > @limit * 3 { :near_limit } else { :fresh }
}

pub fn of_bucket(books: Ledger, bucket: Bucket, time: Seconds) -> Reading {
  Reading { age: time - bucket.mixed_at, limit: books.limits.bucket }
}

pub fn of_patch(books: Ledger, patch: Patch, time: Seconds) -> Reading {
  Reading { age: time - patch.spread_at, limit: books.limits.patch }
}

fn both(books: Ledger, patch: Patch, time: Seconds) -> (Reading, Reading) {
  (of_bucket(books, books.buckets[patch.bucket], time), of_patch(books, patch, time))
}

// The bucket's clock and then the patch's, as the tile went down.
pub fn when_laid(books: Ledger, laid: LaidTile) -> (Reading, Reading) {
  // The clocks that are shown for a tile always bear out its flag.
  claim if books.laid.has(laid) {
    laid.is_flagged == (result.0.is_over() or result.1.is_over())
  }

  both(books, books.patches[laid.patch], laid.laid_at)
}

pub fn worse_of(books: Ledger, patch: Patch, now: Seconds) -> Freshness {
  // Open mortar is shown as past its limit just when a tile laid on it would be flagged.
  claim (result == :over_limit) == (now > books.good_until(patch))

  (in_bucket, on_floor) = both(books, patch, now)
  (first, second) = (in_bucket.freshness(), on_floor.freshness())
  if Int(first) > Int(second) { first } else { second }
}

pub fn open_patch(books: Ledger, tiler: Size) -> Patch? {
  books.patches.last_where(
    it => not it.uncovered.is_empty() and books.buckets[it.bucket].tiler == tiler
  )
}

// An empty bucket's clock still matters while the last of its mortar lies uncovered.
pub fn bucket_in_use(books: Ledger, tiler: Size) -> Bucket? {
  if open_patch(books, tiler) is some(patch) { return books.buckets[patch.bucket] }
  books.buckets.last_where(it => it.tiler == tiler and it.mortar > 0.0)
}

// The time for which one bucket's clock, or one patch's, was running.
pub data Run { from: Seconds, to: Seconds }

// The runs of a tiler's buckets, and then those of their patches.
pub fn runs(shift: [Task]) -> (List<Run>, List<Run>) {
  var buckets = List<Run>(), patches = List<Run>()
  for task in shift {
    match task.activity {
      :mixing(_) => buckets.push(Run { from: task.to, to: task.to })
      :spreading(_) => patches.push(Run { from: task.to, to: task.to })
      :laying(..) | :scraping(..) => {
        buckets[buckets.size - 1].to = task.to
        patches[patches.size - 1].to = task.to
      }
      :washing(mortar, _) if mortar > 0.0 => buckets[buckets.size - 1].to = task.to
      else => {}
    }
  }

  (buckets, patches)
}
