import ./crew
import ./day { Day }
import ./job { Job, WhatIf }

test "a clock is near its limit for the last quarter, and over it from the second after" {
  expect [75, 76, 100, 101].map(age => Reading { age, limit: 100 }.freshness())
    == [:fresh, :near_limit, :near_limit, :over_limit]
}

// The clocks that are shown for a tiler have to be those of their own last mix and last spread.
fn expect_their_own_clocks(today: Day, tiler: Size, now: Seconds) {
  var mixed_at: Seconds? = none, spread_at = 0, uncovered = 0
  for task in today.shifts[tiler].filter(it => it.to <= now) {
    match task.activity {
      :mixing(_) => mixed_at = task.to
      :washing(..) => mixed_at = none
      :spreading(tiles) => (spread_at, uncovered) = (task.to, tiles.size)
      :laying(..) => uncovered -= 1
      :scraping(..) => uncovered = 0
      else => {}
    }
  }

  (books, limits) = (today.ledger_at(now), today.job.limits(today.what_if))
  expect open_patch(books, tiler).map(it => of_patch(books, it, now))
    == if uncovered > 0 {
      some(Reading { age: now - spread_at, limit: limits.patch })
    } else {
      none
    }

  // A bucket has some mortar left unless the next thing done with it is to wash it out empty.
  next_use = today.shifts[tiler].first_where(
    it => it.to > now and it.activity is :spreading(_) | :washing(..)
  )
  if uncovered == 0 and next_use?.activity == :washing(0.0, none) { mixed_at = none }
  expect bucket_in_use(books, tiler).map(it => of_bucket(books, it, now))
    == mixed_at.map(time => Reading { age: now - time, limit: limits.bucket })
}

test "each tiler's clocks are their own, as a task ends and just before" (
  job: Job,
  what_if: WhatIf,
  pick: u16,
) {
  set_time_limit(120s)
  today = crew.work(job, what_if)
  time = today.events[pick % today.events.size].at
  for tiler in 0..job.crew.size {
    for now in [time - 1, time] { expect_their_own_clocks(today, tiler, now) }
  }
}

test "a clock runs until the last of its mortar is covered, scraped up or dumped" {
  shift = [
    Task { activity: :mixing(3.0), from: 0, to: 10 },
    Task { activity: :spreading([0, 1]), from: 10, to: 20 },
    Task { activity: :laying(0, none), from: 20, to: 30 },
    Task { activity: :scraping(1.0, none), from: 30, to: 40 },
    Task { activity: :washing(1.0, none), from: 40, to: 50 },
    Task { activity: :mixing(1.0), from: 50, to: 60 },
    Task { activity: :spreading([1]), from: 60, to: 70 },
    Task { activity: :laying(1, none), from: 70, to: 80 },
    Task { activity: :washing(0.0, none), from: 80, to: 90 },
  ]

  (buckets, patches) = runs(shift)
  expect buckets == [Run { from: 10, to: 50 }, Run { from: 60, to: 80 }]
  expect patches == [Run { from: 20, to: 40 }, Run { from: 70, to: 80 }]
}
