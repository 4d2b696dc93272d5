import ./cost { Cost }
import ./crew
import ./job { Pace, hour, minute }
import ./words

const watched = WhatIf { watches_clocks: true }
const watched_in_warmth = WhatIf { watches_clocks: true, warmer_air: true }
const watched_with_smaller_patches = WhatIf { watches_clocks: true, smaller_patches: true }
const marta = 0
const dev = 1

// The task that a tiler begins at just this second.
fn begun(today: Day, tiler: Size, hours: Int, minutes: Int, seconds: Int) -> Activity? {
  time = hours * hour + minutes * minute + seconds
  today.shifts[tiler].first_where(task => task.from == time)?.activity
}

fn patch_size(activity: Activity?) -> Size? {
  if activity is some(:spreading(tiles)) { tiles.size } else { none }
}

fn ending(today: Day) -> Text {
  books = today.closing
  "{books.flagged().size} tiles, {books.thrown_away} kg, {words.time_of_day(today.finish)}"
}

fn with_dev_at(job: Job, lay_seconds: Pace) -> Job {
  Job { ..job, crew: [job.crew[marta], Tiler { ..job.crew[dev], lay_seconds }] }
}

test "a watching crew spread for fewer tiles, and scrape up what they can't cover in time" {
  today = crew.work(Job {}, watched)
  expect today.job.crew.filter_map(it => allowance_for(today.job, watched, it)) == [120, 138]
  expect patch_size(begun(today, marta, 8, 8, 0)) == 9
  expect patch_size(begun(today, dev, 8, 8, 0)) == 8
  expect begun(today, marta, 8, 30, 50) == :scraping(2.4, :patch)
  expect begun(today, dev, 13, 51, 56) == :scraping(1.1, :bucket)
  expect ending(today) == "0 tiles, 17.6 kg, 14:54"
}

test "scraped tiles are spread for again, and stay cut" {
  today = crew.work(Job {}, watched)
  shift = today.shifts[marta]
  scrape = shift.find_where(it => it.activity is :scraping(..)) else panic("nothing was scraped")
  expect words.doing(shift[scrape - 1].activity, today.floor) == "Laying B4"
  expect shift[scrape + 1].activity is :spreading(_)
  expect words.doing(shift[scrape + 2].activity, today.floor) == "Laying B5"
  expect words.exact_time(shift[scrape + 2].from) == "08:38:14"
}

test "in warmer air a patch can come to just its limit, and buckets are dumped after lunch" {
  today = crew.work(Job {}, watched_in_warmth)
  expect patch_size(begun(today, marta, 8, 8, 0)) == 7
  expect begun(today, marta, 12, 43, 4) == :washing(6.0, :bucket)
  expect patch_size(begun(today, dev, 12, 45, 15)) == 3
  expect begun(today, dev, 12, 53, 5) == :washing(11.2, :bucket)
  expect ending(today) == "0 tiles, 61.6 kg, 15:56"
}

test "a bucket that's too low for a tile names no clock, even with 35 s left on it" {
  expect begun(crew.work(Job {}, watched_in_warmth), dev, 9, 31, 25) == :washing(0.2, none)
}

test "a tiler can watch until one allowance is longer than the patch's limit" {
  job = Job { patch_limit_minutes: 5 }
  in_time = crew.work(with_dev_at(job, 250), watched)
  expect in_time.shifts[dev].filter_map(task => patch_size(task.activity)).max() == 1
  expect ending(in_time) == "0 tiles, 79.6 kg, 22:32"

  too_slow = crew.work(with_dev_at(job, 251), watched)
  books = too_slow.closing
  expect ending(too_slow) == "62 tiles, 141.6 kg, 23:21"
  expect books.flagged().all(it => books.buckets[books.patches[it.patch].bucket].tiler == dev)
}

test "a tiler can watch until one tile doesn't fit in a just-mixed bucket's limit" {
  job = Job { bucket_limit_minutes: 20, set_up_seconds: 300, spread_seconds: 300 }
  expect ending(crew.work(with_dev_at(job, 200), watched_in_warmth))
    == "0 tiles, 4009.6 kg, day 3, 14:21"
  expect ending(crew.work(with_dev_at(job, 201), watched_in_warmth))
    == "93 tiles, 2047.6 kg, day 3, 05:38"
  expect unable(with_dev_at(job, 201), watched_in_warmth) == ["Dev"]
}

test "a scrape names the clock that runs out first, or the patch's on a tie" {
  // Marta's bucket is ready at 08:08, and her patch at 08:12. Both run out while she's at the saw.
  (bucket_limit_minutes, clock) =
    each((23, MortarClock.bucket), (24, MortarClock.patch), (25, MortarClock.patch))
  today = crew.work(Job { bucket_limit_minutes, cut_seconds: 200 }, watched)
  expect today.shifts[marta][3].activity == :scraping(4.0, clock)
}

// Each tile that's hurried, in the words that are shown, tiler by tiler.
fn hurries(today: Day) -> List<List<Text>> {
  today.shifts.map(shift => {
    hurried = shift.filter(it => it.activity is :laying(_, some(_)))
    hurried.map(it => {
      "{words.exact_time(it.from)} {words.doing(it.activity, today.floor)}, {it.length()} s"
    })
  })
}

fn ending_with_cost(today: Day) -> Text {
  "{ending(today)}, {words.dollars(Cost(today, today.job.prices).total())}"
}

test "with smaller patches Dev hurries one last tile, and Marta still scrapes up two" {
  today = crew.work(Job {}, watched_with_smaller_patches)
  expect hurries(today) == [[], ["08:28:40 Hurrying B11 for the patch’s clock, 86 s"]]
  expect patch_size(begun(today, dev, 8, 30, 6)) == 5
  expect begun(today, marta, 9, 25, 51) == :scraping(1.6, :patch)
  expect ending_with_cost(today) == "0 tiles, 13.6 kg, 15:10, $628"
}

test "lunch waits for a hurried tile" {
  today = crew.work(Job { walk_seconds: 30 }, watched)
  expect hurries(today)[marta] == [
    "10:55:18 Hurrying G3 for the patch’s clock, 75 s",
    "12:12:20 Hurrying L5 for the patch’s clock, 75 s",
  ]

  expect hurries(today)[dev] == [
    "12:07:03 Hurrying I9 for the patch’s clock, 86 s",
    "14:17:40 Hurrying L10 for the patch’s clock, 86 s",
  ]

  expect begun(today, dev, 12, 8, 29) == :stopped(:lunch)
  expect begun(today, marta, 12, 13, 35) == :stopped(:lunch)
  expect ending_with_cost(today) == "0 tiles, 9.6 kg, 14:29, $579"
}

test "a tile can be hurried for the bucket's clock, and the bucket is then dumped" {
  today = crew.work(Job { air: 23 }, watched_with_smaller_patches)
  expect hurries(today) == [["13:30:21 Hurrying L2 for the bucket’s clock, 75 s"], []]
  expect begun(today, marta, 13, 31, 36) == :washing(1.8, :bucket)
  expect ending_with_cost(today) == "0 tiles, 20.6 kg, 15:04, $640"
}

test "four large tiles are hurried in warmer air" {
  today = crew.work(Job { tile_cm: 60 }, WhatIf { ..watched_in_warmth, smaller_patches: true })
  names = hurries(today).map(shift => shift.map(line => copy line.words().list()[2]))
  expect names == [["H6", "H2"], ["B11", "G9"]]
  expect ending_with_cost(today) == "0 tiles, 22.3 kg, 11:52, $469"
}

test "nobody hurries who has time enough, can't watch or isn't asked to" {
  too_slow = Job {}.crew.map(tiler => Tiler { ..tiler, lay_seconds: 251 })
  (job, what_if, expected) = each(
    (Job {}, WhatIf { ..watched, cuts_beforehand: true }, "0 tiles, 7.6 kg, 14:39, $589"),
    (Job { patch_limit_minutes: 5, crew: too_slow }, watched, "117 tiles, 245.6 kg, 23:58, $4,510"),
    (Job {}, WhatIf {}, "31 tiles, 3.6 kg, 14:52, $1,363"),
  )
  today = crew.work(job, what_if)
  expect hurries(today) == [[], []] and ending_with_cost(today) == expected
}

// Dev's patch has 30 s left, and Marta's ran out while she was on the phone.
test "a last tile that would be doubtful even if it were hurried is still scraped up" {
  today = crew.work(Job {}, watched)
  expect begun(today, dev, 8, 31, 10) == :scraping(0.8, :patch)
  expect begun(today, marta, 9, 24, 6) == :scraping(0.8, :patch)
  expect hurries(today).map(shift => shift.size) == [1, 6] and today.closing.flagged().is_empty()
}
