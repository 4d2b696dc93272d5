// How times, money, tasks and tilers are put into words.
import ./cost { Dollars }
import ./day { Activity, Stop }
import ./floor { Floor }
import ./job { Crew, Name, hour, minute }
import ./ledger { MortarClock, Seconds }

pub fn clock_time(time: Seconds) -> Text {
  "{(time / hour % 24).zero_pad(2)}:{(time / minute % 60).zero_pad(2)}"
}

// A slow crew in a large room can work past midnight. It's none until then.
pub fn later_day(time: Seconds) -> Text? {
  days = time / (24 * hour)
  if days == 0 { none } else { "day {days + 1}" }
}

pub fn time_of_day(time: Seconds) -> Text {
  if later_day(time) is some(name) { "{name}, {clock_time(time)}" } else { clock_time(time) }
}

pub fn exact_time(time: Seconds) -> Text { "{time_of_day(time)}:{(time % minute).zero_pad(2)}" }

// Nothing is rounded, or a tile could be flagged at what looks like exactly its limit.
pub fn length(seconds: Seconds) -> Text {
  match (seconds / minute, seconds % minute) {
    (minutes, 0) => "{minutes} min"
    (0, rest) => "{rest} s"
    (minutes, rest) => "{minutes} min {rest} s"
  }
}

pub fn dollars(amount: Dollars) -> Text { "${amount.with_commas()}" }

pub fn doing(activity: Activity, floor: Floor) -> Text {
  match activity {
    :cutting_ahead(count) => "Cutting {count.with_noun("tile", "tiles")} beforehand"
    :mixing(mortar) => "Mixing {mortar} kg"
    :spreading(tiles) => "Spreading for {tiles.size.with_noun("tile", "tiles")}"
    :laying(tile, none) => "Laying {floor.tiles[tile].name()}"
    :laying(tile, clock) => "Hurrying {floor.tiles[tile].name()}{reason(clock)}"
    :sawing(trip) => "Saw trip with {trip.tiles.size.with_noun("tile", "tiles")}"
    :stopped(stop) => stopped_for(stop)
    :scraping(mortar, clock) => "Scraping up {mortar} kg{reason(clock)}"
    :washing(mortar, _) if mortar == 0.0 => "Washing the bucket"
    :washing(mortar, clock) => "Dumping {mortar} kg{reason(clock)}"
  }
}

fn reason(running_out: MortarClock?) -> Text {
  if running_out is some(clock) { " for the {clock.name}’s clock" } else { "" }
}

table stopped_for(stop: Stop) -> Str {
  :phone_call => "On the phone"
  :coffee     => "Coffee break"
  :delivery   => "Unloading a delivery"
  :lunch      => "Lunch break"
}

pub fn list_of(names: [Name]) -> Text {
  if names.size < 2 { return names.join("") }
  "{names[..names.size - 1].join(", ")} and {names[names.size - 1]}"
}

// What's written on the tilers' markers. It's their initials if those are all different capitals
// from A to Z, and otherwise their numbers, since other letters can differ and still look alike.
pub fn markers(crew: Crew) -> List<Char> {
  claim result.size == crew.size
  claim every later in 0..result.size {
    every earlier in 0..later { result[earlier] != result[later] }
  }

  var initials = List<Char>()
  for tiler in crew {
    initial = Char(tiler.name.trim()[0])
    if initial is not 'A'..='Z' or initials.has(initial) { return ['1', '2', '3'][..crew.size] }
    initials.push(initial)
  }

  initials
}

expect time_of_day(8 * 3600 + 5 * 60 + 59) == "08:05"
expect exact_time(25 * 3600 + 7) == "day 2, 01:00:07"
expect [0, 45, 1200, 7201].map(length) == ["0 min", "45 s", "20 min", "120 min 1 s"]
expect list_of(["Ann", "Bo", "Cy"]) == "Ann, Bo and Cy"
