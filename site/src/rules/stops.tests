import ./crew { work }
import ./day { Day }
import ./job { Tiler, WhatIf, at }

fn stops_taken(worked: Day) -> List<List<Stop>> {
  worked.shifts.map(shift => {
    shift.filter_map(task => if task.activity is :stopped(stop) { stop } else { none })
  })
}

test "every replay of the example has the same stops" (what_if: WhatIf) {
  stops = stops_taken(work(Job {}, what_if))
  expect stops[0] == [:phone_call, :coffee, :lunch]
  expect stops[1] == [:coffee, :delivery, :lunch]
}

test "a slower replay can run into a stop that the first day missed" {
  job = Job { room: :bathroom, width_cm: 430, depth_cm: 340 }
  expect stops_taken(work(job, WhatIf {}))[1] == []
  expect stops_taken(work(job, WhatIf { smaller_patches: true }))[1] == [:coffee]
}

test "of three tilers, the first takes the call and the last unloads the delivery" {
  // They're slow enough that all are still at work at noon.
  crew = List.filled_by(3, id => Tiler { id, name: "Tiler {id}", lay_seconds: 300 })
  expect stops_taken(work(Job { crew }, WhatIf {}))
    == [[:phone_call, :coffee, :lunch], [:coffee, :lunch], [:coffee, :delivery, :lunch]]
}

test "a break that's waiting for the patch doesn't hold back a call that fell due after it" {
  // Marta's first patch is open from 08:12, and she has none while she mixes.
  (coffee_due, phone_due) = (at(8, 13), at(8, 14))
  expect stops_taken(work(Job { coffee_due, phone_due }, WhatIf {}))[0][..2]
    == [:phone_call, :coffee]
  early = Job { coffee_due: at(8, 3), phone_due: at(8, 4) }
  expect stops_taken(work(early, WhatIf {}))[0][..2] == [:coffee, :phone_call]
}
