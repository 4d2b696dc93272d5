// The job: its room, its crew and its working times. All of the defaults are invented.
import json { Json }
import time { TimeOfDay }
import ./floor { Floor, Room }
import ./ledger { Limits, Seconds }

pub const minute = 60
pub const hour = 3600
pub const largest_crew = 3
pub const extra_warmth = 10

// Minutes since midnight, which are typed and saved as in "09:10".
pub type ClockTime = distinct Int

pub ClockTime is Shown, FromText {
  misfit = "must be a time such as 09:10"

  fn text(self) -> Text {
    "{(Int(self) / 60).zero_pad(2)}:{(Int(self) % 60).zero_pad(2)}"
  }

  fn read(text: Str) -> ClockTime? {
    typed = try TimeOfDay.parse(text)
    if typed.second == 0 and typed.ms == 0 { at(typed.hour, typed.minute) } else { none }
  }
}

pub fn at(hours: Int, minutes: Int) -> ClockTime { ClockTime(hours * 60 + minutes) }

pub fn ClockTime.seconds(self) -> Seconds { Int(self) * minute }

pub type Width = Int where 300 <= it <= 800, "Use 300 to 800 cm."
pub type Depth = Int where 200 <= it <= 600, "Use 200 to 600 cm."
pub type TileSize = Int where 30 <= it <= 60, "Use 30 to 60 cm."
pub type Name = Text where not it.is_blank() and it.char_count() <= 16, "Use 1 to 16 letters."
pub type Pace = Int where 5 <= it <= 300, "Use 5 to 300 seconds."
pub type BucketTime = Int where 1 <= it <= 30, "Use 1 to 30 minutes."
pub type StopTime = Int where 0 <= it <= 90, "Use 0 to 90 minutes."
pub type StartTime = ClockTime where 5 * 60 <= it <= 12 * 60, "Use 05:00 to 12:00."
pub type DueTime = ClockTime where 5 * 60 <= it <= 20 * 60, "Use 05:00 to 20:00."
pub type BucketSize = Int where 3 <= it <= 40, "Use 3 to 40 kg."
pub type PatchSize = Int where 2 <= it <= 24, "Use 2 to 24 tiles."
pub type BucketLimit = Int where 20 <= it <= 300, "Use 20 to 300 minutes."
pub type PatchLimit = Int where 5 <= it <= 60, "Use 5 to 60 minutes."
pub type Celsius = Int where 5 <= it <= 30, "Use 5 to 30 °C."

pub type Money = Decimal(2)
pub type HourPrice = Int where 0 <= it <= 200, "Use $0 to $200, in whole dollars."
pub type KiloPrice = Money where 0.00 <= it <= 20.00, "Use $0 to $20, to the cent."
pub type LiftingPrice = Int where 0 <= it <= 500, "Use $0 to $500, in whole dollars."

pub data Prices is Json { hour: HourPrice = 40, kilo: KiloPrice = 1.20, lifting: LiftingPrice = 25 }

pub data Tiler is Json { key id: Int, name: Name, lay_seconds: Pace = 110 }

pub type Crew = List<Tiler> where 1 <= it.size <= largest_crew, "Have 1 to 3 tilers."

pub data Job is Json {
  room: Room = :kitchen,
  width_cm: Width = Room.kitchen.width_cm,
  depth_cm: Depth = Room.kitchen.depth_cm,
  tile_cm: TileSize = 40,
  crew: Crew = [
    Tiler { id: 1, name: "Marta", lay_seconds: 100 },
    Tiler { id: 2, name: "Dev", lay_seconds: 115 },
  ],
  bucket_kilos: BucketSize = 22,
  patch_tiles: PatchSize = 9,
  air: Celsius = 20,
  bucket_limit_minutes: BucketLimit = 120,
  patch_limit_minutes: PatchLimit = 20,
  mix_minutes: BucketTime = 8,
  wash_minutes: BucketTime = 3,
  // Fetching the tools and lining up, before a patch is spread or scraped.
  set_up_seconds: Pace = 60,
  spread_seconds: Pace = 20,
  scrape_kilo_seconds: Pace = 60,
  walk_seconds: Pace = 90,
  cut_seconds: Pace = 50,
  coffee_minutes: StopTime = 15,
  lunch_minutes: StopTime = 40,
  phone_minutes: StopTime = 14,
  delivery_minutes: StopTime = 25,
  start: StartTime = at(8, 0),
  phone_due: DueTime = at(9, 10),
  coffee_due: DueTime = at(10, 0),
  delivery_due: DueTime = at(10, 50),
  lunch_due: DueTime = at(12, 0),
  prices: Prices = Prices {},
}
  where phone_minutes == 0 or phone_due > start,
    "The phone call has to be due after the start, or last 0 min.",
    coffee_minutes == 0 or coffee_due > start,
    "Coffee has to be due after the start, or last 0 min.",
    delivery_minutes == 0 or delivery_due > start,
    "The delivery has to be due after the start, or last 0 min.",
    lunch_minutes == 0 or lunch_due > start, "Lunch has to be due after the start, or last 0 min."

pub fn Job.floor(self) -> Floor {
  floor.set_out(@room, @width_cm * 10, @depth_cm * 10, @tile_cm * 10)
}

// Two jobs that differ only in their prices are the same work.
pub fn Job.at_usual_prices(self) -> Job { Job { ..self, prices: Prices {} } }

pub fn Job.time_to_spread(self, tiles: Size) -> Seconds {
  @set_up_seconds + tiles * @spread_seconds
}

// What's done differently when the same day is played again.
pub data WhatIf {
  smaller_patches: Bool = false,
  warmer_air: Bool = false,
  cuts_beforehand: Bool = false,
  watches_clocks: Bool = false,
}

pub fn Job.patch_size(self, what_if: WhatIf) -> Int {
  claim if what_if.smaller_patches { 1 <= result < @patch_tiles } else { result == @patch_tiles }
  claim if what_if.smaller_patches { @patch_tiles <= 2 * result <= @patch_tiles + 1 }

  if what_if.smaller_patches { @patch_tiles.ceil_div(2) } else { @patch_tiles }
}

pub fn Job.temperature(self, what_if: WhatIf) -> Int {
  if what_if.warmer_air { @air + extra_warmth } else { @air }
}

// The job gives its limits for 20 °C. Each degree above that takes 3% off, and each below adds 3%.
pub fn Job.limits(self, what_if: WhatIf) -> Limits {
  // Each is a whole number of minutes, and the nearest one to the exact figure.
  spec degrees_over = if what_if.warmer_air { @air - 10 } else { @air - 20 }
  claim is_nearest_minute(result.bucket, @bucket_limit_minutes * (100 - 3 * degrees_over))
  claim is_nearest_minute(result.patch, @patch_limit_minutes * (100 - 3 * degrees_over))

  percent = 100 - 3 * (@temperature(what_if) - 20)
  Limits {
    bucket: to_nearest_minute(@bucket_limit_minutes, percent),
    patch: to_nearest_minute(@patch_limit_minutes, percent),
  }
}

fn to_nearest_minute(minutes: Int, percent: Int) -> Seconds {
  (minutes * percent + 50) / 100 * minute
}

spec fn is_nearest_minute(limit: Seconds, hundredths_of_minutes: Int) -> Bool {
  limit % 60 == 0 and -50 < limit / 60 * 100 - hundredths_of_minutes <= 50
}

// Warmer air shortens both limits, but never to nothing. The other changes leave them alone.
pub proof fn only_warmth_moves_the_limits(job: Job, what_if: WhatIf) {
  spec usual = job.limits(WhatIf {})
  spec changed = job.limits(what_if)
  claim if what_if.warmer_air { 0 < changed.bucket < usual.bucket }
  claim if what_if.warmer_air { 0 < changed.patch < usual.patch }
  claim if not what_if.warmer_air { changed == usual }
}
