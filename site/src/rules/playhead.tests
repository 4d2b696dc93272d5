test "many short frames come to the same second as one skip" (frames: List<u16>) {
  start = 8 * 3600
  finish = start + 200
  var played = Playhead(start, start, finish).playing_until(finish)
  for ms in frames { played = played.advanced(ms) }
  expect played.now() == Playhead(start + frames.sum(ms => Int(ms)) / 1000, start, finish).now()
}
