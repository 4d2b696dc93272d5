test "many short frames come to the same second as one skip" (frames: List<u16>) {
  finish = day.start + 200
  var played = Playhead(day.start, finish).playing_until(finish)
  for ms in frames { played = played.advanced(ms) }
  expect played.now() == Playhead(day.start + frames.sum(ms => Int(ms)) / 1000, finish).now()
}
