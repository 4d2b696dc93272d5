// The books of the day: where the mortar is, and which tiles went down too late. Everything that
// the page shows about a moment is read from a Ledger.

// A length of time, or a time of day counted from midnight.
pub type Seconds = Int

// Mortar is counted in the same tenths that are shown, so the figures on the page add up too.
pub type Kilos = Decimal(1)

// Mortar has two clocks: the age of its bucket, and how long its patch has lain uncovered.
pub type MortarClock = bucket | patch

// How long mortar stays good in its bucket, and uncovered on the floor.
pub data Limits { bucket: Seconds, patch: Seconds }

// Buckets and patches are numbered from 0, in the order that they were made.
pub type Change =
  | mix(tiler: Size, mortar: Kilos)
  | spread(bucket: Size, tiles: List<Size>, mortar: Kilos)
  | lay(patch: Size, tile: Size)
  | scrape(patch: Size, mortar: Kilos)
  | discard(bucket: Size)

pub data Event { at: Seconds, change: Change }

pub data Bucket { tiler: Size, mixed_at: Seconds, mortar: Kilos }
pub data Patch { bucket: Size, spread_at: Seconds, mortar: Kilos, uncovered: List<Size> }
pub data LaidTile { tile: Size, patch: Size, laid_at: Seconds, is_flagged: Bool }

pub type Ledger {
  pub readonly limits: Limits,
  pub readonly buckets: List<Bucket> = [],
  pub readonly patches: List<Patch> = [],
  pub readonly laid: List<LaidTile> = [],
  pub readonly mixed: Kilos = 0.0,
  pub readonly thrown_away: Kilos = 0.0,
}
  // Mortar mixed always equals what is in buckets, on the floor or thrown away.
  claim @mixed == @buckets.sum(it => it.mortar) + @patches.sum(it => it.mortar) + @thrown_away
  // The books are never balanced by a negative amount.
  claim @thrown_away >= 0.0
  claim every bucket in @buckets { bucket.mortar >= 0.0 }
  claim every patch in @patches { patch.mortar >= 0.0 and patch.bucket < @buckets.size }
  // A tile is flagged exactly when either clock had passed its limit as it was laid.
  claim every tile in @laid { tile.patch < @patches.size }
  claim every tile in @laid {
    patch = @patches[tile.patch]
    patch_age = tile.laid_at - patch.spread_at
    bucket_age = tile.laid_at - @buckets[patch.bucket].mixed_at
    tile.is_flagged == (patch_age > @limits.patch or bucket_age > @limits.bucket)
  }

pub fn Ledger.new(limits: Limits) -> Ledger { Ledger { limits } }

pub fn Ledger.in_buckets(self) -> Kilos {
  claim @mixed == result + @patches.sum(it => it.mortar) + @thrown_away

  @buckets.sum(it => it.mortar)
}

pub fn Ledger.on_floor(self) -> Kilos {
  claim @mixed == @in_buckets() + result + @thrown_away

  @patches.sum(it => it.mortar)
}

pub fn Ledger.flagged(self) -> List<LaidTile> { @laid.filter(it => it.is_flagged) }

// Whether the mortar that a change needs is really there.
pub fn Ledger.allows(self, change: Change) -> Bool {
  match change {
    :mix(_, mortar) => mortar > 0.0
    :spread(bucket, _, mortar) => bucket < @buckets.size and 0.0 < mortar <= @buckets[bucket].mortar
    :lay(patch, tile) => patch < @patches.size and @patches[patch].uncovered.has(tile)
    :scrape(patch, mortar) => patch < @patches.size and 0.0 < mortar <= @patches[patch].mortar
    :discard(bucket) => bucket < @buckets.size
  }
}

pub fn Ledger.record(edit self, event: Event) {
  require @allows(event.change)

  // Nothing that happens later clears a flag, or winds back a clock.
  claim @limits == old @limits
  claim every i, tile in old @laid { @laid.get(i) == tile }
  claim every i, bucket in old @buckets { @buckets.get(i)?.mixed_at == bucket.mixed_at }
  claim every i, patch in old @patches { @patches.get(i)?.spread_at == patch.spread_at }

  // An event moves just its own mortar, books just its own tile, and leaves all else as it was.
  spec before = old self
  claim if event.change is :mix(tiler, mortar) {
    @buckets == before.buckets + [Bucket { tiler, mixed_at: event.at, mortar }]
      and @patches == before.patches
      and @thrown_away == before.thrown_away
  }

  claim if event.change is :spread(bucket, tiles, mortar) {
    is_drawn_from(before.buckets, @buckets, bucket, mortar)
      and @patches
        == before.patches + [Patch { bucket, spread_at: event.at, mortar, uncovered: tiles }]
      and @thrown_away == before.thrown_away
  }

  claim if event.change is :lay(patch, tile) {
    is_worked_on(before.patches, @patches, patch, 0.0)
      and @patches[patch].uncovered == before.patches[patch].uncovered.filter(it => it != tile)
      and @buckets == before.buckets
      and @thrown_away == before.thrown_away
  }

  claim if event.change is :scrape(patch, mortar) {
    is_worked_on(before.patches, @patches, patch, mortar)
      and @patches[patch].uncovered.is_empty()
      and @buckets == before.buckets
      and @thrown_away == before.thrown_away + mortar
  }

  claim if event.change is :discard(bucket) {
    left = before.buckets[bucket].mortar
    is_drawn_from(before.buckets, @buckets, bucket, left)
      and @patches == before.patches
      and @thrown_away == before.thrown_away + left
  }

  claim if event.change is :lay(patch, tile) {
    @laid.size == before.laid.size + 1
      and @laid.last() is some(it)
      and (it.tile, it.patch, it.laid_at) == (tile, patch, event.at)
  } else {
    @laid == before.laid
  }

  match event.change {
    :mix(tiler, mortar) => {
      @buckets.push(Bucket { tiler, mixed_at: event.at, mortar })
      @mixed += mortar
    }
    :spread(bucket, tiles, mortar) => {
      @buckets[bucket].mortar -= mortar
      @patches.push(Patch { bucket, spread_at: event.at, mortar, uncovered: tiles })
    }
    :lay(patch, tile) => {
      is_flagged = event.at > @good_until(@patches[patch])
      @patches[patch].uncovered.retain(other => other != tile)
      @laid.push(LaidTile { tile, patch, laid_at: event.at, is_flagged })
    }
    :scrape(patch, mortar) => {
      @patches[patch].mortar -= mortar
      @patches[patch].uncovered.clear()
      @thrown_away += mortar
    }
    :discard(bucket) => {
      @thrown_away += @buckets[bucket].mortar
      @buckets[bucket].mortar = 0.0
    }
  }
}

// One bucket holds `mortar` less than it did, and nothing else about the buckets has changed.
spec fn is_drawn_from(before: [Bucket], after: [Bucket], bucket: Size, mortar: Kilos) -> Bool {
  after.size == before.size and every i, was in before {
    (after[i].tiler, after[i].mixed_at) == (was.tiler, was.mixed_at)
      and after[i].mortar == if i == bucket { was.mortar - mortar } else { was.mortar }
  }
}

// One patch holds `mortar` less than it did, and keeps its bucket and its clock. No other has
// changed.
spec fn is_worked_on(before: [Patch], after: [Patch], patch: Size, mortar: Kilos) -> Bool {
  after.size == before.size and every i, was in before {
    if i == patch {
      (after[i].bucket, after[i].spread_at) == (was.bucket, was.spread_at)
        and after[i].mortar == was.mortar - mortar
    } else {
      after[i] == was
    }
  }
}

// The last second at which a tile can go onto this patch without being flagged.
pub fn Ledger.good_until(self, patch: Patch) -> Seconds {
  min(patch.spread_at + @limits.patch, @buckets[patch.bucket].mixed_at + @limits.bucket)
}

// The clock that sets `good_until`. If both run out in the same second, it's the patch's.
pub fn Ledger.first_to_run_out(self, patch: Patch) -> MortarClock {
  if @good_until(patch) == patch.spread_at + @limits.patch { :patch } else { :bucket }
}

// The books as they stood at `now`. They're worked out afresh from the start of the day, so they
// can't depend on which moment was looked at before.
pub fn replay(events: [Event], limits: Limits, now: Seconds) -> Ledger {
  // Each bucket, patch and tile up to now is there, with the time of its event, and no others are.
  spec past = events.filter(it => it.at <= now)
  spec mixes = past.filter(it => it.change is :mix(..))
  spec spreads = past.filter(it => it.change is :spread(..))
  spec lays = past.filter(it => it.change is :lay(..))
  claim result.buckets.map(it => it.mixed_at) == mixes.map(it => it.at)
  claim result.patches.map(it => it.spread_at) == spreads.map(it => it.at)
  claim result.laid.map(it => it.laid_at) == lays.map(it => it.at)
  claim result.limits == limits

  // Each is booked to the tiler, the bucket or the patch that its event names.
  claim result.buckets.map(it => it.tiler) == mixes.map(it => subject_of(it.change))
  claim result.patches.map(it => it.bucket) == spreads.map(it => subject_of(it.change))
  claim result.laid.map(it => Change.lay(it.patch, it.tile)) == lays.map(it => it.change)

  // The mortar that the books account for is just what the crew has mixed.
  claim result.mixed == past.sum(it => if it.change is :mix(_, mortar) { mortar } else { 0.0 })

  // The floor holds what was spread and not scraped up, and a dumped bucket holds nothing.
  claim result.patches.sum(it => it.mortar) == past.sum(it => added_to_floor(it.change))
  claim every event in events {
    if event.at <= now and event.change is :discard(bucket) {
      result.buckets.get(bucket)?.mortar == 0.0
    }
  }

  var ledger = Ledger(limits)
  for event in events {
    // allow(slow-guard): The check only looks through the few tiles of one patch.
    if event.at <= now { ledger.record(event) }
  }

  ledger
}

spec fn subject_of(change: Change) -> Size {
  match change {
    :mix(tiler, _) => tiler
    :spread(bucket, ..) | :discard(bucket) => bucket
    :lay(patch, _) | :scrape(patch, _) => patch
  }
}

spec fn added_to_floor(change: Change) -> Kilos {
  match change {
    :spread(_, _, mortar) => mortar
    :scrape(_, mortar) => -mortar
    else => 0.0
  }
}
