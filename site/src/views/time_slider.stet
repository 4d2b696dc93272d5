// The unseen slider that lies over the timeline, and sets the time by mouse, key or finger.
import ../replay
import ../rules/job { minute }
import ../rules/ledger { Seconds }
import ../rules/words

pub view TimeSlider() {
  var finger = Finger.lifted

  fn follow(event: PointerEvent) {
    @finger = @finger.moved(event)
    if @finger is :sliding { replay.skip_to(time_under(event)) }
  }

  fn lift(event: PointerEvent) {
    if @finger is :undecided(..) | :sliding { replay.skip_to(time_under(event)) }
    @finger = :lifted
  }

  <input
    type="range"
    aria-label="Time of day"
    aria-valuetext={words.exact_time(replay.now)}
    min={replay.today.start()}
    max={replay.today.finish}
    value={replay.now}
    on.input={if @finger is :lifted { replay.skip_to(value) }}
    on.pointerdown={@finger = @finger.pressed(event)}
    on.pointermove={follow(event)}
    on.pointerup={lift(event)}
    on.pointercancel={@finger = :scrolling}
    on.touchend={@finger = :lifted}
    on.touchcancel={@finger = :lifted}
    on.keydown={
      replay.skip_by(seconds_for(event.key) else return)
      event.prevent_default()
      event.stop_propagation()
    }
  />
}

fn time_under(pointer: PointerEvent) -> Seconds {
  start = replay.today.start()
  seconds = F64(replay.today.finish - start) * pointer.x / pointer.width
  start + (seconds.round().to_int() else panic("the timeline has no width"))
}

// The slider can stop at any second, which is too fine a step for the arrow keys.
table seconds_for(key: Str) -> Seconds? {
  "ArrowLeft" or "ArrowDown" => -minute
  "ArrowRight" or "ArrowUp"  => minute
  else                       => none
}

// A slider takes a value as soon as it's touched, even by a finger that goes on to scroll the page.
// So its value is ignored while one is down, and the time is only set by a tap or a slide.
type Finger =
  // The mouse and the keys work the slider as usual.
  | lifted
  // It went down at this point in the window, and is a tap if it lifts now.
  | undecided(x: F64, y: F64)
  // It's going along the timeline, and the time follows it.
  | sliding
  // The browser has taken it, or a second finger is down. It sets no time.
  | scrolling

// By the time that a finger has gone this many pixels, the browser has chosen whether to scroll.
const least_slide = 20.0

fn Finger.pressed(self, event: PointerEvent) -> Finger {
  if not (event.touch or event.pen) { return :lifted }
  if self is :lifted { :undecided(event.client_x, event.client_y) } else { :scrolling }
}

fn Finger.moved(self, event: PointerEvent) -> Finger {
  :undecided(x, y) = self else return self
  (across, down) = ((event.client_x - x).abs(), (event.client_y - y).abs())
  if across > max(down, least_slide) { :sliding } else { self }
}
