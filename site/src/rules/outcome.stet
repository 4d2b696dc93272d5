// How a day turned out, for comparing one replay with another.
import ./crew
import ./day { Day }
import ./job { Job, WhatIf, minute }
import ./ledger { Kilos, Seconds }

pub data Outcome { what_if: WhatIf, at_risk: List<Size>, wasted: Kilos, finish: Seconds }

pub fn Outcome.new(today: Day) -> Outcome {
  claim result.at_risk.size == today.closing.laid.count(tile => tile.is_flagged)

  Outcome {
    what_if: today.what_if,
    at_risk: today.closing.flagged().map(laid => laid.tile),
    wasted: today.closing.thrown_away,
    finish: today.finish,
  }
}

// Finishing times are shown to the minute, so they're compared that way too.
pub fn Outcome.minutes_after(self, other: Outcome) -> Int {
  @finish / minute - other.finish / minute
}

// Every mix of the three changes. The first is the day as it happened.
pub fn of_every_replay(job: Job) -> List<Outcome> {
  var outcomes = List<Outcome>()
  for warmer_air in [false, true] {
    for cuts_beforehand in [false, true] {
      for smaller_patches in [false, true] {
        what_if = WhatIf { smaller_patches, warmer_air, cuts_beforehand }
        outcomes.push(Outcome(crew.work(job, what_if)))
      }
    }
  }

  outcomes
}
