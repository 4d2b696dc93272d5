// The state of the replay. A moment is the day and a second in it, and the rest follows from those.
// Nothing here scrolls, zooms or moves the focus, which is left to spotlight.stet.
import storage
import ./rules/crew
import ./rules/delay
import ./rules/job { Job, WhatIf, minute }
import ./rules/ledger { Seconds }
import ./rules/playhead { Playhead }

// The page opens this far into the day, where there's something to see.
const opens_after = 185 * minute

pub table Speed | minutes_a_second: Int {
  slow          | 1
  steady        | 4
  fast          | 15
}

const skip_minutes = 10

// The buttons and the keys have the same two skips.
pub table Skip | label: Str                       | seconds: Seconds {
  back         | "Back {skip_minutes} minutes"    | -skip_minutes * minute
  forward      | "Forward {skip_minutes} minutes" | skip_minutes * minute
}

live saved_job = storage.slot("job", Job {}, on.outside_change: follow_job())
pub live job = @saved_job.value

pub var what_if = WhatIf {}
pub var speed = Speed.steady
var selected_tile: Size? = none

// With this off, the floor looks as it does to the crew.
pub var shows_risk = true

// The work that the time and the selected tile belong to.
var work_shown = @job.at_usual_prices()

pub live today = crew.work(@job, @what_if)
var head = head_at(@today.start() + opens_after)

pub live now = min(@head.now(), @today.finish)
pub live books = @today.ledger_at(@now)
pub live is_playing = @head.is_playing()
pub live finding = if @selected_tile is some(tile) { delay.behind(@today, tile) } else { none }

fn head_at(time: Seconds) -> Playhead { Playhead(time, @today.start(), @today.finish) }

pub fn skip_to(time: Seconds) { @head = head_at(time) }

// A short skip doesn't interrupt the playing.
pub fn skip_by(seconds: Seconds) { carry_on_from(@now + seconds) }

fn carry_on_from(time: Seconds) {
  was_playing = @is_playing
  skip_to(time)
  if was_playing { @head = @head.playing_until(@today.finish) }
}

pub fn pause() { skip_to(@now) }

pub fn play_or_pause() {
  if @is_playing { return pause() }
  if @now == @today.finish { skip_to(@today.start()) }
  @head = @head.playing_until(@today.finish)
}

pub fn set_speed(chosen: Speed) { @speed = chosen }

pub fn set_shows_risk(is_on: Bool) { @shows_risk = is_on }

// The other day is shown at the same time, or if this one was over, at its own end.
pub fn suppose(change: WhatIf) {
  (time, was_over) = (@now, @now == @today.finish)
  @what_if = change
  clear_selection()
  carry_on_from(if was_over { @today.finish } else { time })
}

pub fn play_from_start(change: WhatIf) {
  @what_if = change
  start_over()
  play_or_pause()
}

pub fn change_job(changed: Job) {
  if changed != @job or @saved_job.has_failed { @saved_job.set(changed) }
  follow_job()
}

// A change of prices alone leaves the replay where it was.
fn follow_job() {
  if @job.at_usual_prices() == @work_shown { return }
  @work_shown = @job.at_usual_prices()
  start_over()
}

fn start_over() {
  clear_selection()
  skip_to(@today.start())
}

// Selecting a doubtful tile jumps to the delay behind it.
pub fn select(tile: Size) {
  found = delay.behind(@today, tile) else return
  @selected_tile = tile
  skip_to(found.delay.from)
}

// The doubtful tile that's `step` on from the selected one, in the order that they were laid and
// going round at the ends. It's none on a day that has none.
pub fn neighbor(step: Int) -> Size? {
  flagged = @today.closing.flagged()
  if flagged.is_empty() { return none }
  current = flagged.find_where(laid => laid.tile == @selected_tile)
  next = if current is some(index) { index + step } else { min(step, 0) }
  flagged[next.floor_mod(flagged.size)].tile
}

pub fn clear_selection() { @selected_tile = none }

// Plays from the delay until the selected tile is down.
pub fn watch_finding() {
  found = @finding else return
  skip_to(found.delay.from)
  @head = @head.playing_until(found.laid.laid_at)
}

task play {
  run while @is_playing

  var last_frame = await Window.next_frame()
  loop {
    frame = await Window.next_frame()

    // A hidden tab gets no frames, and the day shouldn't run on without its audience.
    elapsed = (frame - last_frame).clamp(0.0, 250.0)
    last_frame = frame
    day_ms = elapsed * F64(@speed.minutes_a_second * minute)
    @head = @head.advanced(u32(day_ms.round().to_int() else panic("a frame has no time")))
  }
}
