import ./crew
import ./day { Activity, Day }
import ./job { Pace, hour, minute }
import ./words

const watched = WhatIf { watches_clocks: true }
const watched_in_warmth = WhatIf { watches_clocks: true, warmer_air: true }
const marta = 0
const dev = 1

// The task that a tiler begins at just this second.
fn begun(today: Day, tiler: Size, hours: Int, minutes: Int, seconds: Int) -> Activity? {
  time = hours * hour + minutes * minute + seconds
  today.shifts[tiler].first_where(task => task.from == time)?.activity
}

fn patch_size(activity: Activity?) -> Size? {
  if activity is some(:spreading(tiles)) { tiles.size } else { none }
}

fn ending(today: Day) -> Text {
  books = today.closing
  "{books.flagged().size} tiles, {books.thrown_away} kg, {words.time_of_day(today.finish)}"
}

fn with_dev_at(job: Job, lay_seconds: Pace) -> Job {
  Job { ..job, crew: [job.crew[marta], Tiler { ..job.crew[dev], lay_seconds }] }
}

test "a watching crew spread for fewer tiles, and scrape up what they can't cover in time" {
  today = crew.work(Job {}, watched)
  expect today.job.crew.filter_map(it => allowance_for(today.job, watched, it)) == [120, 138]
  expect patch_size(begun(today, marta, 8, 8, 0)) == 9
  expect patch_size(begun(today, dev, 8, 8, 0)) == 8
  expect begun(today, marta, 8, 30, 50) == :scraping(2.4, :patch)
  expect begun(today, dev, 11, 43, 59) == :scraping(0.8, :bucket)
  expect begun(today, dev, 11, 45, 47) == :washing(0.5, none)
  expect ending(today) == "0 tiles, 21.6 kg, 15:24"
}

test "scraped tiles are spread for again, and stay cut" {
  today = crew.work(Job {}, watched)
  shift = today.shifts[marta]
  scrape = shift.find_where(it => it.activity is :scraping(..)) else panic("nothing was scraped")
  expect words.doing(shift[scrape - 1].activity, today.floor) == "Laying B4"
  expect shift[scrape + 1].activity is :spreading(_)
  expect words.doing(shift[scrape + 2].activity, today.floor) == "Laying B5"
  expect words.exact_time(shift[scrape + 2].from) == "08:38:14"
}

test "in warmer air a patch can come to just its limit, and buckets are dumped after lunch" {
  today = crew.work(Job {}, watched_in_warmth)
  expect patch_size(begun(today, marta, 8, 8, 0)) == 7
  expect begun(today, marta, 12, 43, 4) == :washing(6.0, :bucket)
  expect patch_size(begun(today, dev, 12, 45, 15)) == 3
  expect begun(today, dev, 12, 53, 5) == :washing(11.2, :bucket)
  expect ending(today) == "0 tiles, 62.6 kg, 16:12"
}

test "a tiler can watch until one allowance is longer than the patch's limit" {
  job = Job { patch_limit_minutes: 5 }
  in_time = crew.work(with_dev_at(job, 250), watched)
  expect in_time.shifts[dev].filter_map(task => patch_size(task.activity)).max() == 1
  expect ending(in_time) == "0 tiles, 79.6 kg, 22:32"

  too_slow = crew.work(with_dev_at(job, 251), watched)
  books = too_slow.closing
  expect ending(too_slow) == "62 tiles, 141.6 kg, 23:21"
  expect books.flagged().all(it => books.buckets[books.patches[it.patch].bucket].tiler == dev)
}

test "a tiler can watch until one tile doesn't fit in a just-mixed bucket's limit" {
  job = Job { bucket_limit_minutes: 20, set_up_seconds: 300, spread_seconds: 300 }
  expect ending(crew.work(with_dev_at(job, 200), watched_in_warmth))
    == "0 tiles, 4009.6 kg, day 3, 14:21"
  expect ending(crew.work(with_dev_at(job, 201), watched_in_warmth))
    == "93 tiles, 2047.6 kg, day 3, 05:38"
  expect unable(with_dev_at(job, 201), watched_in_warmth) == ["Dev"]
}

test "a scrape names the clock that runs out first, or the patch's on a tie" {
  // Marta's bucket is ready at 08:08, and her patch at 08:12. Both run out while she's at the saw.
  (bucket_limit_minutes, clock) =
    each((23, Culprit.bucket), (24, Culprit.patch), (25, Culprit.patch))
  today = crew.work(Job { bucket_limit_minutes, cut_seconds: 200 }, watched)
  expect today.shifts[marta][3].activity == :scraping(4.0, clock)
}
