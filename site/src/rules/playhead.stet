// Where the replay has got to. The second that it gives is all that the page knows about time.
import ./day
import ./ledger { Seconds }

// Milliseconds are kept so that short frames add up. It's playing until it reaches `stop_ms`.
pub type Playhead { position_ms: Int, stop_ms: Int }
  claim @position_ms <= @stop_ms

// A playhead that's paused at the nearest second of the day to `wanted`.
pub fn Playhead.new(wanted: Seconds, finish: Seconds) -> Playhead {
  claim if day.start <= wanted <= finish { result.now() == wanted }
  claim if day.start <= finish { day.start <= result.now() <= finish }
  claim not result.is_playing()

  position_ms = max(day.start, min(wanted, finish)) * 1000
  Playhead { position_ms, stop_ms: position_ms }
}

pub fn Playhead.now(self) -> Seconds { @position_ms.floor_div(1000) }

pub fn Playhead.is_playing(self) -> Bool { @position_ms < @stop_ms }

pub fn Playhead.playing_until(self, stop: Seconds) -> Playhead {
  claim result.now() == @now() and result.is_playing() == (stop > @now())

  Playhead { ..self, stop_ms: max(@position_ms, stop * 1000) }
}

pub fn Playhead.advanced(self, ms: u32) -> Playhead {
  Playhead { ..self, position_ms: min(@position_ms + ms, @stop_ms) }
}

// However the time is cut into frames, playing arrives just where skipping does, and never
// overshoots its stop.
pub proof fn playing_matches_skipping(from: Seconds, finish: Seconds, first: u32, second: u32) {
  require day.start <= from <= finish

  spec played = Playhead(from, finish).playing_until(finish).advanced(first).advanced(second)
  claim played.now() == min(from + (first + second) / 1000, finish)
  claim played.is_playing() == (played.now() < finish)
}
