// Where the replay has got to. The second that it gives is all that the page knows about time.
import ./ledger { Seconds }

// Milliseconds are kept so that short frames add up. It's playing until it reaches `stop_ms`.
pub type Playhead { position_ms: Int, stop_ms: Int }
  claim @position_ms <= @stop_ms

// A playhead that's paused at the nearest second of the day to `wanted`.
pub fn Playhead.new(wanted: Seconds, start: Seconds, finish: Seconds) -> Playhead {
  claim if start <= wanted <= finish { result.now() == wanted }
  claim if start <= finish { start <= result.now() <= finish }
  claim if start <= finish <= wanted { result.now() == finish }
  claim if wanted <= start { result.now() == start }
  claim not result.is_playing()

  position_ms = max(start, min(wanted, finish)) * 1000
  Playhead { position_ms, stop_ms: position_ms }
}

pub fn Playhead.now(self) -> Seconds { @position_ms.floor_div(1000) }

pub fn Playhead.is_playing(self) -> Bool { @position_ms < @stop_ms }

pub fn Playhead.playing_until(self, stop: Seconds) -> Playhead {
  claim result.now() == @now() and result.is_playing() == (stop > @now())

  Playhead { ..self, stop_ms: max(@position_ms, stop * 1000) }
}

pub fn Playhead.advanced(self, ms: u32) -> Playhead {
  Playhead { ..self, position_ms: min(@position_ms + ms, @stop_ms) }
}

// However the time is cut into frames, playing arrives just where skipping does, and never
// overshoots its stop.
pub proof fn playing_matches_skipping(
  start: Seconds,
  from: Seconds,
  stop: Seconds,
  finish: Seconds,
  frames: [u32],
) {
  require start <= from <= stop <= finish

  spec played = after_frames(Playhead(from, start, finish).playing_until(stop), frames)
  claim played.now() == min(from + frames.sum(ms => Int(ms)) / 1000, stop)
  claim played.is_playing() == (played.now() < stop)
}

// This is the page's loop over its frames, in a form that a claim can call.
fn after_frames(head: Playhead, frames: [u32]) -> Playhead {
  claim result.position_ms == min(head.position_ms + frames.sum(ms => Int(ms)), head.stop_ms)
  claim result.stop_ms == head.stop_ms

  var played = head
  for ms in frames { played = played.advanced(ms) }
  played
}
