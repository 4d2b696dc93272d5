// How a day turned out, for comparing one replay with another.
import ./cost { Cost }
import ./crew
import ./day { Day }
import ./job { Job, Name, WhatIf, minute }
import ./ledger { Kilos, LaidTile, Ledger, Seconds }
import ./watching

pub data Outcome {
  what_if: WhatIf,
  at_risk: List<Size>,
  wasted: Kilos,
  finish: Seconds,
  cost: Cost,
  unable_to_watch: List<Name>,
}

pub fn Outcome.new(today: Day) -> Outcome {
  claim result.at_risk.size == today.closing.laid.count(tile => tile.is_flagged)
  claim result.what_if == today.what_if and result.finish == today.finish

  // The tiles at risk are just those that were laid after either clock had passed its limit.
  spec books = today.closing
  claim every tile: Size {
    result.at_risk.has(tile)
      == any laid in books.laid { laid.tile == tile and was_late(books, laid) }
  }

  // The waste is all the mortar that was mixed, and is neither on the floor nor in a bucket.
  claim result.wasted
    == books.mixed - books.patches.sum(it => it.mortar) - books.buckets.sum(it => it.mortar)

  claim result.cost == Cost(today, today.job.prices)
  claim result.unable_to_watch == watching.unable(today.job, today.what_if)

  Outcome {
    what_if: today.what_if,
    at_risk: today.closing.flagged().map(laid => laid.tile),
    wasted: today.closing.thrown_away,
    finish: today.finish,
    cost: Cost(today, today.job.prices),
    unable_to_watch: watching.unable(today.job, today.what_if),
  }
}

spec fn was_late(books: Ledger, laid: LaidTile) -> Bool {
  patch = books.patches[laid.patch]
  laid.laid_at - patch.spread_at > books.limits.patch
    or laid.laid_at - books.buckets[patch.bucket].mixed_at > books.limits.bucket
}

// Finishing times are shown to the minute, so they're compared that way too.
pub fn Outcome.minutes_after(self, other: Outcome) -> Int {
  @finish / minute - other.finish / minute
}

// Whether no other replay at this temperature costs less.
pub fn Outcome.is_cheapest_of(self, outcomes: [Outcome]) -> Bool {
  claim result == not any other in outcomes {
    other.what_if.warmer_air == @what_if.warmer_air
      and other.cost.wages + other.cost.mortar + other.cost.lifting
        < @cost.wages + @cost.mortar + @cost.lifting
  }

  rivals = outcomes.filter(it => it.what_if.warmer_air == @what_if.warmer_air)
  rivals.all(it => @cost.total() <= it.cost.total())
}

pub fn of_every_replay(job: Job) -> List<Outcome> {
  // Every mix of the four changes is there once. The first is the day as it happened.
  claim result.size == 16 and result[0].what_if == WhatIf {}
  claim every what_if: WhatIf {
    any it in result { it.what_if == what_if }
  }

  // Each is how this same job ends with those changes.
  claim every it in result { it == Outcome(crew.work(job, it.what_if)) }

  every_mix().map(what_if => Outcome(crew.work(job, what_if)))
}

// Each watched replay follows its unwatched twin.
fn every_mix() -> List<WhatIf> {
  claim result.size == 16 and result[0] == WhatIf {}
  claim every what_if: WhatIf { result.has(what_if) }

  var mixes = List<WhatIf>()
  for warmer_air in [false, true] {
    for cuts_beforehand in [false, true] {
      for smaller_patches in [false, true] {
        unwatched = WhatIf { smaller_patches, warmer_air, cuts_beforehand }
        mixes.push(unwatched)
        mixes.push(WhatIf { ..unwatched, watches_clocks: true })
      }
    }
  }

  mixes
}
