import ./words

// The figures are worked out from what the tilers did, and not from the books.
test "each replay's outcome is what its tilers' tasks come to" (job: Job) {
  set_time_limit(120s)
  for ending in of_every_replay(job) {
    limits = job.limits(ending.what_if)
    var late = List<Size>(), wasted: Kilos = 0.0, finish = 0
    for shift in crew.work(job, ending.what_if).shifts {
      var bucket_good_until = 0, good_until = 0
      for task in shift {
        finish = max(finish, task.to)
        match task.activity {
          :mixing(_) => bucket_good_until = task.to + limits.bucket
          :spreading(_) => good_until = min(task.to + limits.patch, bucket_good_until)
          :laying(tile, _) if task.to > good_until => late.push(tile)
          :scraping(mortar, _) | :washing(mortar, _) => wasted += mortar
          else => {}
        }
      }
    }

    expect (ending.at_risk.sorted(), ending.wasted, ending.finish)
      == (late.sorted(), wasted, finish)
  }
}

fn finishing_at(finish: Seconds) -> Outcome {
  Outcome { ..Outcome(crew.work(Job {}, WhatIf {})), finish }
}

test "finishing times differ by as much as the minutes that are shown" {
  expect finishing_at(120).minutes_after(finishing_at(119)) == 1
  expect finishing_at(179).minutes_after(finishing_at(120)) == 0
  expect finishing_at(119).minutes_after(finishing_at(180)) == -2
}

// These figures were taken from the page as it was before the crew could watch the clocks.
test "with the clocks unwatched, the example's eight days end as they always did" {
  unwatched = of_every_replay(Job {}).filter(it => not it.what_if.watches_clocks)
  expect unwatched.map(it => "{it.at_risk.size}, {it.wasted}, {words.time_of_day(it.finish)}") == [
    "31, 3.6, 14:52", "8, 2.6, 15:00", "8, 2.6, 14:31", "4, 1.6, 14:25",
    "95, 9.6, 14:46", "63, 10.6, 14:56", "52, 7.6, 14:38", "12, 3.6, 14:38",
  ]
}
