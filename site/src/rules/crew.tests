import ./job { ClockTime, Prices, StartTime, Tiler, at, hour, minute }
import ./ledger { Kilos, MortarClock }

fn tasks_of(worked: Day) -> List<Task> { worked.shifts.flat_map(shift => shift) }

fn expect_a_finished_floor(worked: Day) {
  laid = worked.closing.laid.map(it => it.tile)
  expect laid.sorted() == List.filled_by(worked.floor.tiles.size, i => Size(i))
  expect worked.closing.in_buckets() == 0.0
  expect worked.closing.on_floor() == mortar_for(worked.floor, laid)
  expect worked.ledger_at(worked.finish) == worked.closing
}

fn expect_unbroken_shifts(worked: Day) {
  for shift in worked.shifts {
    var now = Int(worked.job.start) * 60
    for task in shift {
      expect task.from == now and now < task.to <= worked.finish
      now = task.to
    }
  }

  times = worked.events.map(event => event.at)
  expect times == times.sorted() and times.last() == worked.finish
}

fn expect_fair_use_of_the_saw(worked: Day) {
  var turns = List<(Seconds, Seconds)>(), cut_at = Map<Size, Seconds>()
  for task in tasks_of(worked) {
    :sawing(trip) = task.activity else continue
    walk = worked.job.walk_seconds
    turns.push((task.from + walk + trip.wait, task.to - walk))
    for tile in trip.tiles {
      expect not cut_at.has(tile)
      cut_at[tile] = task.to
    }
  }

  turns.sort()
  for i in 1..turns.size { expect turns[i - 1].1 <= turns[i].0 }

  // Nobody queues at a saw that's free.
  for task in tasks_of(worked) {
    if task.activity is :sawing(trip) and trip.wait != 0 {
      expect trip.wait > 0
        and turns.any(turn => turn.1 == task.from + worked.job.walk_seconds + trip.wait)
    }
  }

  for laid in worked.closing.laid {
    was_cut = cut_at.get(laid.tile) is some(time) and time < laid.laid_at
    expect was_cut
      == (worked.floor.tiles[laid.tile].needs_cut and not worked.what_if.cuts_beforehand)
  }
}

// This follows each tiler with two stopwatches, and doesn't use the ledger's clocks.
fn expect_flags_by_stopwatch(worked: Day) {
  limits = worked.job.limits(worked.what_if)
  var late = List<Size>()
  for tiler, shift in worked.shifts {
    var bucket = 0, patch = 0
    for task in shift {
      bucket = if task.activity is :mixing(_) { 0 } else { bucket + task.length() }
      patch = if task.activity is :spreading(_) { 0 } else { patch + task.length() }
      if task.activity is :laying(tile, _) and (bucket > limits.bucket or patch > limits.patch) {
        expect allowance_of(worked, tiler) is none
        late.push(tile)
      }
    }
  }

  expect worked.closing.flagged().map(it => it.tile).sorted() == late.sorted()
}

// 5 kg to the square meter is a gram for each 200 mm². A tile's whole grams are rounded up to 0.1
// kg, and even a sliver takes that much.
fn needed_for(worked: Day, tiles: [Size]) -> Kilos {
  Kilos.units(tiles.sum(tile => max(1, (worked.floor.tiles[tile].area() / 200).ceil_div(100))))
}

// It's none for a tiler who isn't asked to watch the clocks, or can't.
fn allowance_of(worked: Day, tiler: Size) -> Seconds? {
  (job, limits) = (worked.job, worked.job.limits(worked.what_if))
  allowance = job.crew[tiler].lay_seconds + job.crew[tiler].lay_seconds / 5
  longest = min(limits.patch, limits.bucket - job.set_up_seconds - job.spread_seconds)
  if worked.what_if.watches_clocks and allowance <= longest { allowance } else { none }
}

fn hurried_time(worked: Day, tiler: Size) -> Seconds {
  pace = worked.job.crew[tiler].lay_seconds
  pace - pace.ceil_div(4)
}

// Follows one tiler's mortar without the ledger, and holds each task to the crew's habits.
fn expect_the_habits_with_mortar(worked: Day, tiler: Size) {
  limits = worked.job.limits(worked.what_if)
  var to_lay = copy worked.floor.routes(worked.shifts.size)[tiler], open = List<Size>()
  var left: Kilos = 0.0, mixed_at = 0, spread_at = 0
  var uncut = to_lay.filter(tile => worked.floor.tiles[tile].needs_cut)
  (job, allowance) = (worked.job, allowance_of(worked, tiler))
  for task in worked.shifts[tiler] {
    var is_stiff = 4 * (task.from - mixed_at) > 5 * limits.bucket
    var is_crusted = task.from - spread_at > 2 * limits.patch
    var most_tiles = job.patch_size(worked.what_if), first_out: MortarClock? = none
    var is_worth_hurrying = false
    if allowance is some(seconds) {
      bucket_has = mixed_at + limits.bucket - task.from
      patch_has = spread_at + limits.patch - task.from
      bucket_allows = (bucket_has - job.set_up_seconds) / (job.spread_seconds + seconds)
      most_tiles = min(most_tiles, min(bucket_allows, limits.patch / seconds))
      is_stiff = most_tiles < 1
      is_crusted = seconds > min(bucket_has, patch_has)
      first_out = if bucket_has < patch_has { :bucket } else { :patch }
      is_worth_hurrying = open.size == 1
        and not uncut.has(open[0])
        and hurried_time(worked, tiler) <= min(bucket_has, patch_has)
    }

    match task.activity {
      :mixing(mortar) => {
        kilos = min(worked.job.bucket_kilos, needed_for(worked, to_lay).units.ceil_div(10))
        expect left == 0.0 and open.is_empty() and mortar == Kilos.units(kilos * 10)
        left = mortar
        mixed_at = task.to
      }
      :spreading(tiles) => {
        expect not is_stiff and open.is_empty()
        expect_a_full_patch(worked, tiles, to_lay[..min(most_tiles, to_lay.size)], left)
        left -= needed_for(worked, tiles)
        open = tiles
        spread_at = task.to
      }
      :laying(tile, clock) => {
        expect open.remove(0) == tile and to_lay.remove(0) == tile
        expect (clock is not none) == is_crusted
        if is_crusted { expect is_worth_hurrying and clock == first_out }
      }
      :sawing(trip) => {
        expect not is_crusted and trip.tiles[0] == open[0]
        uncut.retain(tile => not trip.tiles.has(tile))
      }
      :scraping(mortar, clock) => {
        expect is_crusted and mortar == needed_for(worked, open) and clock == first_out
        expect not is_worth_hurrying
        open.clear()
      }
      :washing(mortar, clock) => {
        expect mortar == left and open.is_empty()
        is_of_no_use = to_lay.is_empty() or left < needed_for(worked, to_lay[..1])
        expect is_stiff or is_of_no_use
        expect clock
          == if is_of_no_use or allowance is none { none } else { some(MortarClock.bucket) }
        left = 0.0
      }
      :stopped(stop) => expect open.is_empty() or stop is :phone_call | :delivery
      :cutting_ahead(_) => {
        expect worked.what_if.cuts_beforehand and task.from == worked.start()
        uncut.clear()
      }
    }
  }
}

// A patch is all in one piece, and takes as many of the next tiles as it can.
fn expect_a_full_patch(worked: Day, tiles: [Size], to_lay: [Size], mortar: Kilos) {
  expect tiles == to_lay[..tiles.size] and can_be_a_patch(worked, tiles, mortar)
  expect tiles == to_lay or not can_be_a_patch(worked, to_lay[..=tiles.size], mortar)
}

fn can_be_a_patch(worked: Day, tiles: [Size], mortar: Kilos) -> Bool {
  places = tiles.map(tile => (worked.floor.tiles[tile].column, worked.floor.tiles[tile].row))
  for i, (x, y) in places {
    is_joined = places[..i].any(((column, row)) => max((column - x).abs(), (row - y).abs()) == 1)
    if i > 0 and not is_joined { return false }
  }

  tiles.size <= worked.job.patch_size(worked.what_if) and needed_for(worked, tiles) <= mortar
}

// A tiler takes each of their stops at the first chance once it's due, until their last tile is
// down.
fn expect_stops_on_time(worked: Day, tiler: Size) {
  (job, shift) = (worked.job, worked.shifts[tiler])
  timetable: List<(Stop, Seconds, Int)> = [
    (:phone_call, Int(job.phone_due) * 60, if tiler == 0 { job.phone_minutes } else { 0 }),
    (:coffee, Int(job.coffee_due) * 60, job.coffee_minutes),
    (
      :delivery,
      Int(job.delivery_due) * 60,
      if tiler + 1 == job.crew.size { job.delivery_minutes } else { 0 },
    ),
    (:lunch, Int(job.lunch_due) * 60, job.lunch_minutes),
  ]

  var to_come = timetable.filter(((_, _, minutes)) => minutes > 0), uncovered = 0
  to_come.sort_by(((_, due, _)) => due)
  last_tile =
    shift.find_last_where(task => task.activity is :laying(..)) else panic("a tiler laid nothing")
  for i, task in shift {
    next = to_come.find_where(((stop, due, _)) => {
      i <= last_tile and due <= task.from and (uncovered == 0 or stop is :phone_call | :delivery)
    })

    expect (task.activity is :stopped(_)) == (next is not none)
    if next is some(index) {
      (stop, _, minutes) = to_come.remove(index)
      expect task.activity == :stopped(stop) and task.length() == minutes * 60
    }

    match task.activity {
      :spreading(tiles) => uncovered = tiles.size
      :laying(..) => uncovered -= 1
      :scraping(..) => uncovered = 0
      else => {}
    }
  }
}

fn expect_the_working_times(worked: Day, tiler: Size) {
  job = worked.job
  pace = job.crew[tiler].lay_seconds
  for task in worked.shifts[tiler] {
    length = task.to - task.from
    match task.activity {
      :cutting_ahead(count) => expect length == count * job.cut_seconds
      :mixing(_) => expect length == job.mix_minutes * 60
      :spreading(tiles) => expect length == job.set_up_seconds + tiles.size * job.spread_seconds
      :laying(_, none) => expect pace * 4 / 5 <= length <= pace * 6 / 5
      :laying(_, some(_)) => expect length == hurried_time(worked, tiler)
      :sawing(trip) =>
        expect length == 2 * job.walk_seconds + trip.wait + trip.tiles.size * job.cut_seconds
      :scraping(mortar, _) =>
        expect length == job.set_up_seconds + mortar.units * job.scrape_kilo_seconds / 10
      :washing(..) => expect length == job.wash_minutes * 60
      :stopped(_) => {}
    }
  }
}

fn expect_a_sound_day(job: Job, what_if: WhatIf) {
  worked = work(job, what_if)
  expect_a_finished_floor(worked)
  expect_unbroken_shifts(worked)
  expect_fair_use_of_the_saw(worked)
  expect_flags_by_stopwatch(worked)
  for tiler in 0..job.crew.size {
    expect_the_habits_with_mortar(worked, tiler)
    expect_stops_on_time(worked, tiler)
    expect_the_working_times(worked, tiler)
  }
}

test "the usual job makes a sound day, however it's replayed" (what_if: WhatIf) {
  expect_a_sound_day(Job {}, what_if)
}

test "any job makes a sound day" (job: Job, what_if: WhatIf) {
  set_time_limit(120s)
  expect_a_sound_day(job, what_if)
}

// Generated jobs tend to extremes, so these stay close to the example.
test "a watched day is sound, whatever its limits" {
  set_time_limit(120s)
  job = Job { patch_limit_minutes: each(5..=24), bucket_limit_minutes: each(20, 31, 60, 97) }
  expect_a_sound_day(job, WhatIf { watches_clocks: true })
}

// Minutes from the start to a stop. Any start leaves room for eight hours.
type Gap = Int where 1 <= it <= 8 * 60

fn starting_at(job: Job, start: StartTime, gaps: (Gap, Gap, Gap, Gap)) -> Job {
  Job {
    ..job,
    start,
    phone_due: start + ClockTime(gaps.0),
    coffee_due: start + ClockTime(gaps.1),
    delivery_due: start + ClockTime(gaps.2),
    lunch_due: start + ClockTime(gaps.3),
  }
}

test "moving the start and the stops together moves the whole day, and changes nothing else" (
  job: Job,
  what_if: WhatIf,
  gaps: (Gap, Gap, Gap, Gap),
  from: StartTime,
  to: StartTime,
) {
  set_time_limit(120s)
  before = work(starting_at(job, from, gaps), what_if)
  after = work(starting_at(job, to, gaps), what_if)
  moved = (Int(to) - Int(from)) * 60
  expect after.shifts == before.shifts.map(shift => {
    shift.map(task => Task { ..task, from: task.from + moved, to: task.to + moved })
  })

  expect after.events == before.events.map(event => Event { ..event, at: event.at + moved })
  expect after.closing.flagged().map(it => it.tile) == before.closing.flagged().map(it => it.tile)
  expect after.closing.thrown_away == before.closing.thrown_away
  expect after.finish == before.finish + moved
}

test "no price changes what the crew do" (job: Job, what_if: WhatIf, prices: Prices) {
  set_time_limit(120s)
  expect Day { ..work(Job { ..job, prices }, what_if), job } == work(job, what_if)
}

test "the day ends even if every trip to the saw spoils the patch" {
  job = Job {
    width_cm: 800,
    depth_cm: 600,
    tile_cm: 30,
    crew: [Tiler { id: 1, name: "Slow", lay_seconds: 300 }],
    bucket_kilos: 3,
    patch_tiles: 24,
    air: 30,
    bucket_limit_minutes: 20,
    patch_limit_minutes: 5,
    walk_seconds: 300,
    cut_seconds: 300,
  }

  expect_a_sound_day(job, WhatIf { warmer_air: true })
}

test "a watched day ends even if every trip to the saw spoils the patch and the bucket" {
  job = Job {
    bucket_limit_minutes: 20,
    patch_limit_minutes: 5,
    walk_seconds: 300,
    cut_seconds: 300,
  }

  expect_a_sound_day(job, WhatIf { warmer_air: true, watches_clocks: true })
}

test "a corner of one square centimeter still gets mortar" {
  job = Job { room: :hall, width_cm: 361, depth_cm: 271, tile_cm: 30, bucket_kilos: 7 }
  floor = job.floor()
  corner = floor.tiles.size - 1
  expect floor.tiles[corner].area() == 100 and mortar_for(floor, [corner]) == 0.1
  expect_a_sound_day(job, WhatIf {})
}

test "a small kitchen begins as it does when it's worked out by hand" {
  crew: List<Tiler> = [Tiler { id: 1, name: "Ann" }, Tiler { id: 2, name: "Bo" }]
  job = Job { width_cm: 300, depth_cm: 240, tile_cm: 60, patch_tiles: 2, bucket_kilos: 10, crew }
  shifts = work(job, WhatIf {}).shifts

  // Both reach the saw together. Ann has A1 to cut, so Bo waits for that before cutting A3 and B3.
  expect shifts[0][..3].map(task => task.length()) == [480, 60 + 2 * 20, 90 + 50 + 90]
  expect shifts[1][..3].map(task => task.length()) == [480, 60 + 2 * 20, 90 + 50 + 2 * 50 + 90]
}

test "cutting beforehand takes its time out of the morning" {
  worked = work(Job {}, WhatIf { cuts_beforehand: true })

  // 27 tiles are cut at the walls, 11 at the counter and 14 at the island.
  for shift in worked.shifts {
    expect shift[0] == Task { activity: :cutting_ahead(52), from: 8 * hour, to: 8 * hour + 52 * 50 }
  }
}

test "stops are taken as they fell due, in any order and with any ties" {
  // All four fall due during the first mix, or else while the first patch is open.
  first = each(1, 13)
  job = Job {
    crew: [Tiler { id: 1, name: "Ann" }],
    width_cm: 300,
    depth_cm: 300,
    phone_due: at(8, first + each(0..3)),
    coffee_due: at(8, first + each(0..3)),
    delivery_due: at(8, first + each(0..3)),
    lunch_due: at(8, first + each(0..3)),
  }

  expect_a_sound_day(job, WhatIf {})
}

test "a bucket is used until it's a quarter past its limit, and a patch until twice its limit" {
  var site = Site(Job { phone_minutes: 0, coffee_minutes: 0 }, WhatIf {})
  site.complete(0, Task { activity: :mixing(22.0), from: 8 * hour, to: 9 * hour })
  expect site.choose(0, 9 * hour + 150 * minute) is some(:spreading(_))
  expect site.choose(0, 9 * hour + 150 * minute + 1) == :washing(22.0, none)

  // B8 is half under the counter.
  tile = site.day.floor.tiles.find_where(it => it.name() == "B8") else panic("B8 is missing")
  site.complete(0, Task { activity: :spreading([tile]), from: 9 * hour, to: 10 * hour })
  expect site.choose(0, 10 * hour + 40 * minute) is some(:sawing(_))
  expect site.choose(0, 10 * hour + 40 * minute + 1) == :scraping(0.4, none)
}

// Marta is watching the clocks, and has spread for these tiles. She allows 120 s for a tile, and
// can hurry one in 75 s. Her patch runs out at noon, and her bucket `bucket_margin` after that.
fn marta_with(names: [Str], bucket_margin: Seconds) -> (Site, List<Size>) {
  job = Job { phone_minutes: 0, coffee_minutes: 0 }
  var site = Site(job, WhatIf { watches_clocks: true })
  tiles: List<Size> = names.map(name => {
    site.day.floor.tiles.find_where(it => it.name() == name) else panic("a tile is missing")
  })

  site.complete(0, Task { activity: :mixing(22.0), from: 8 * hour, to: 10 * hour + bucket_margin })
  site.complete(0, Task { activity: :spreading(tiles), from: 11 * hour, to: noon - 20 * minute })
  (site, tiles)
}

const noon = 12 * hour

test "a last tile is hurried from when its allowance won't fit, until hurrying would be too late" {
  (bucket_margin, clock) =
    each((-1, MortarClock.bucket), (0, MortarClock.patch), (1, MortarClock.patch))
  (site, tiles) = marta_with(["C3"], bucket_margin)
  good_until = noon + min(0, bucket_margin)
  expect site.choose(0, good_until - 120) == :laying(tiles[0], none)
  expect site.choose(0, good_until - 119) == :laying(tiles[0], clock)
  expect site.choose(0, good_until - 75) == :laying(tiles[0], clock)
  expect site.choose(0, good_until - 74) == :scraping(0.8, clock)
}

test "two tiles are scraped up, though there's time to hurry one" {
  (site, _) = marta_with(["C3", "D3"], hour)
  expect site.choose(0, noon - 100) == :scraping(1.6, :patch)
}

test "a last tile that needs a cut is only hurried once it has been cut" {
  (start, tiles) = marta_with(["B8"], hour)
  var site = start
  expect site.choose(0, noon - 100) == :scraping(0.4, :patch)
  trip = Trip { tiles, wait: 0 }
  site.complete(0, Task { activity: :sawing(trip), from: noon - 330, to: noon - 100 })
  expect site.choose(0, noon - 100) == :laying(tiles[0], :patch)
}
