import ./crew
import ./job { WhatIf }

type Slowness = Int where 1 <= it <= 10

// Every working time is a multiple of `slowness`.
fn job_at(slowness: Slowness) -> Job {
  Job {
    crew: [Tiler { id: 1, name: "Ann", lay_seconds: 30 * slowness }],
    mix_minutes: slowness,
    wash_minutes: 2 * slowness,
    set_up_seconds: 17 * slowness,
    spread_seconds: 7 * slowness,
    scrape_kilo_seconds: 20 * slowness,
    walk_seconds: 11 * slowness,
    cut_seconds: 13 * slowness,
    coffee_minutes: 3 * slowness,
    lunch_minutes: 4 * slowness,
    phone_minutes: 5 * slowness,
    delivery_minutes: 6 * slowness,
  }
}

test "no part of any task takes a time that the job can't change" (slowness: Slowness) {
  (quick, slow) = (job_at(1), job_at(slowness))
  for what_if in [WhatIf {}, WhatIf { cuts_beforehand: true }, WhatIf { watches_clocks: true }] {
    for task in crew.work(Job {}, what_if).shifts.flat_map(shift => shift) {
      short = time_for(quick, quick.crew[0], task.activity)
      long = time_for(slow, slow.crew[0], task.activity)
      match task.activity {
        // Laying is rounded down to a second, and a wait for the saw is someone else's work.
        :laying(..) => expect long / slowness == short
        :sawing(trip) => expect long - trip.wait == (short - trip.wait) * slowness
        else => expect long == short * slowness
      }
    }
  }
}
