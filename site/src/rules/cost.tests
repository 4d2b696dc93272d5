import ./crew
import ./job { Job, WhatIf, at }

test "the example's costs, as it happened and watched" {
  expect Cost(crew.work(Job {}, WhatIf {}), Prices {})
    == Cost { wages: 434, mortar: 154, lifting: 775 }
  watched = crew.work(Job {}, WhatIf { watches_clocks: true })
  expect Cost(watched, Prices {}) == Cost { wages: 460, mortar: 170, lifting: 0 }

  // This comes to $106.50.
  expect watched.closing.mixed == 142.0 and Cost(watched, Prices { kilo: 0.75 }).mortar == 107
}

fn wages_for(shifts: [List<Task>]) -> Dollars {
  Cost(Day { ..crew.work(Job {}, WhatIf {}), shifts }, Prices { hour: 1 }).wages
}

fn working_for(seconds: Seconds) -> List<Task> {
  [Task { activity: :laying(0, none), from: 8 * hour, to: 8 * hour + seconds }]
}

test "wages are rounded once for the whole crew, with halves going up" {
  expect wages_for([working_for(900), working_for(899)]) == 0
  expect wages_for([working_for(900), working_for(900)]) == 1
  expect wages_for([working_for(1800), working_for(1800)]) == 1
}

// The parts are worked out task by task, and rounded by the library.
fn expect_the_cost_of_its_tasks(job: Job, what_if: WhatIf) {
  today = crew.work(job, what_if)
  var paid = 0, mixed: ledger.Kilos = 0.0
  for task in today.shifts.flat_map(shift => shift) {
    if task.activity != :stopped(:lunch) { paid += task.to - task.from }
    if task.activity is :mixing(mortar) { mixed += mortar }
  }

  found = Cost(today, job.prices)
  expect found.wages == Whole.from_ratio(paid * job.prices.hour, 3600, :half_up)?.units
  expect found.mortar == job.prices.kilo.mul_to_places(mixed, 0, :half_up)?.to_int(:half_up)
  expect found.lifting == today.closing.laid.count(it => it.is_flagged) * job.prices.lifting
}

type Whole = Decimal(0)

test "any day costs what its tasks come to" (job: Job, what_if: WhatIf) {
  set_time_limit(120s)
  expect_the_cost_of_its_tasks(job, what_if)
}

test "a lunch that falls due after a tiler has gone home isn't taken off their wages" {
  job = Job { lunch_due: at(13, 30) }
  shifts = crew.work(job, WhatIf {}).shifts
  expect shifts.map(shift => shift.count(task => task.activity == :stopped(:lunch))) == [0, 1]
  expect_the_cost_of_its_tasks(job, WhatIf {})
}
