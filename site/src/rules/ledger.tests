const limits = Limits { bucket: 100, patch: 20 }

fn is_flagged(spread_at: Seconds, laid_at: Seconds) -> Bool {
  events = [
    Event { at: 10, change: :mix(0, 5.0) },
    Event { at: spread_at, change: :spread(0, [7], 1.0) },
    Event { at: laid_at, change: :lay(0, 7) },
  ]

  replay(events, limits, laid_at).laid[0].is_flagged
}

test "a tile laid right on a limit is sound, and one laid a second later is flagged" {
  expect not is_flagged(30, 50) and is_flagged(30, 51)
  expect not is_flagged(105, 110) and is_flagged(105, 111)
  expect is_flagged(30, 111)
}

test "mortar moves from the bucket to the floor and the bin" {
  events = [
    Event { at: 10, change: :mix(0, 5.0) },
    Event { at: 20, change: :spread(0, [0, 1, 2], 2.1) },
    Event { at: 30, change: :lay(0, 0) },
    Event { at: 40, change: :scrape(0, 1.4) },
    Event { at: 50, change: :discard(0) },
  ]

  figures = [9, 10, 30, 40, 50].map(now => {
    ledger = replay(events, limits, now)
    "{ledger.mixed} = {ledger.in_buckets()} + {ledger.on_floor()} + {ledger.thrown_away}"
  })

  expect figures == [
    "0.0 = 0.0 + 0.0 + 0.0",
    "5.0 = 5.0 + 0.0 + 0.0",
    "5.0 = 2.9 + 2.1 + 0.0",
    "5.0 = 2.9 + 0.7 + 1.4",
    "5.0 = 0.0 + 0.7 + 4.3",
  ]
}

test "mortar that isn't there can't be spread, scraped or tiled" {
  var ledger = Ledger(limits)
  ledger.record(Event { at: 0, change: :mix(0, 5.0) })
  ledger.record(Event { at: 1, change: :spread(0, [3, 4], 2.0) })
  ledger.record(Event { at: 2, change: :lay(0, 3) })
  expect ledger.allows(:spread(0, [5], 3.0)) and not ledger.allows(:spread(0, [5], 3.1))
  expect ledger.allows(:lay(0, 4)) and not ledger.allows(:lay(0, 3))
  expect ledger.allows(:scrape(0, 2.0)) and not ledger.allows(:scrape(0, 2.1))
}

test "a change needs some mortar, and a bucket or a patch that's still in use" {
  var ledger = Ledger(limits)
  ledger.record(Event { at: 0, change: :mix(0, 5.0) })
  ledger.record(Event { at: 1, change: :spread(0, [3, 4], 2.0) })
  of_nothing: List<Change> = [:mix(0, 0.0), :spread(0, [5], 0.0), :scrape(0, 0.0)]
  unknown: List<Change> = [
    :spread(1, [5], 1.0),
    :lay(1, 3),
    :lay(0, 5),
    :scrape(1, 1.0),
    :discard(1),
  ]
  for change in of_nothing + unknown { expect not ledger.allows(change) }

  ledger.record(Event { at: 2, change: :scrape(0, 2.0) })
  ledger.record(Event { at: 3, change: :discard(0) })
  expect not ledger.allows(:lay(0, 3)) and not ledger.allows(:spread(0, [3], 0.1))
}
