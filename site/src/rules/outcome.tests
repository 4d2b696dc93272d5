// The figures are worked out from what the tilers did, and not from the books.
test "each replay's outcome is what its tilers' tasks come to" (job: Job) {
  set_time_limit(120s)
  for ending in of_every_replay(job) {
    limits = job.limits(ending.what_if)
    var late = List<Size>(), wasted: Kilos = 0.0, finish = 0
    for shift in crew.work(job, ending.what_if).shifts {
      var bucket_good_until = 0, good_until = 0
      for task in shift {
        finish = max(finish, task.to)
        match task.activity {
          :mixing(_) => bucket_good_until = task.to + limits.bucket
          :spreading(_) => good_until = min(task.to + limits.patch, bucket_good_until)
          :laying(tile) if task.to > good_until => late.push(tile)
          :scraping(mortar, _) | :washing(mortar, _) => wasted += mortar
          else => {}
        }
      }
    }

    expect (ending.at_risk.sorted(), ending.wasted, ending.finish)
      == (late.sorted(), wasted, finish)
  }
}

fn finishing_at(finish: Seconds) -> Outcome {
  Outcome { ..Outcome(crew.work(Job {}, WhatIf {})), finish }
}

test "finishing times differ by as much as the minutes that are shown" {
  expect finishing_at(120).minutes_after(finishing_at(119)) == 1
  expect finishing_at(179).minutes_after(finishing_at(120)) == 0
  expect finishing_at(119).minutes_after(finishing_at(180)) == -2
}
