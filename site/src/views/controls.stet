// The buttons that play, skip and rewind, and the time of day.
import icons { Icon }
import ../replay { Skip, Speed }
import ../rules/words
import ../spotlight

pub view Controls() {
  <div class="controls">
    <button class="primary play" on.click={replay.play_or_pause()}>
      if replay.is_playing {
        <Icon name={icons.pause}/>
        "Pause"
      } else if replay.now == replay.today.finish {
        <Icon name={icons.rotate_ccw}/>
        "Replay"
      } else {
        <Icon name={icons.play}/>
        "Play"
      }
    </button>
    <div class="skips">
      <SkipButton label="Start of the day" on.press={replay.skip_to(replay.today.start())}>
        <Icon name={icons.skip_back}/>
      </SkipButton>
      <SkipButton label={Skip.back.label} on.press={replay.skip_by(Skip.back.seconds)}>
        <Icon name={icons.rewind}/>
      </SkipButton>
      <SkipButton label={Skip.forward.label} on.press={replay.skip_by(Skip.forward.seconds)}>
        <Icon name={icons.fast_forward}/>
      </SkipButton>
      <SkipButton label="End of the day" on.press={replay.skip_to(replay.today.finish)}>
        <Icon name={icons.skip_forward}/>
      </SkipButton>
    </div>
    <select aria-label="Speed" value={replay.speed} on.change={replay.set_speed(value)}>
      for speed in Speed.all {
        <option value={speed.name}>"{speed.minutes_a_second} min a second"</option>
      }
    </select>
    // It grows at midnight, so it would move any control that came after it.
    <time id={spotlight.time_id}>{words.exact_time(replay.now)}</time>
  </div>
}

view SkipButton(label: Str, children: view(), on.press) {
  <button class="ghost icon" aria-label={label} data-tip={label} on.click={on.press()}>
    children()
  </button>
}
