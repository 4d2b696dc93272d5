// The story of the selected tile, or when there's none, a diary of what has just happened.
import icons { Icon }
import ../replay
import ../rules/clocks { Reading }
import ../rules/day { Task }
import ../rules/delay { Finding }
import ../rules/ledger { MortarClock, Seconds }
import ../rules/words
import ../spotlight

const diary_length = 6

pub view Story(finding: Finding) {
  tile = replay.today.floor.tiles[finding.laid.tile].name()

  <section
    id={spotlight.story_id}
    class="story"
    tabindex="-1"
    aria-label="What went wrong with tile {tile}"
  >
    <header>
      <h2>"Tile {tile}"</h2>
      <button class="small" on.click={spotlight.watch()}>
        <Icon name={icons.play}/>"Watch it happen"
      </button>
      <button
        class="ghost icon small"
        aria-label="Close the story"
        on.click={replay.clear_selection()}
      >
        <Icon name={icons.x}/>
      </button>
    </header>
    <Verdict lead="Its bucket had stood for" reading={finding.bucket}/>
    <Verdict lead="Its patch had lain uncovered for" reading={finding.patch}/>
    <ol>
      <Beginning finding={finding}/>
      <Entry time={finding.started_at + finding.reading().limit}>
        "The {finding.culprit.name} reaches its limit"
      </Entry>
      <Entry time={finding.laid.laid_at}>"{tile} is laid, and looks fine"</Entry>
    </ol>
    <Postscript finding={finding}/>
  </section>
}

view Verdict(lead: Str, reading: Reading) {
  if reading.is_over() {
    <p class="verdict">
      "{lead} "
      <strong>{words.length(reading.age)}</strong>
      ". The limit is {words.length(reading.limit)}."
    </p>
  }
}

// The delay and the start of the clock, in the order that they came.
view Beginning(finding: Finding) {
  match finding.blame {
    :hold_up | :hold_up_and_size(_) | :hold_up_and_laying(_) => {
      <ClockStarts finding={finding}/>
      <Delay task={finding.delay} remark={time_lost(finding.delay)}/>
    }
    :size => {
      <Delay task={finding.delay} remark={too_much(finding.culprit)}/>
      <ClockStarts finding={finding}/>
    }
    :laying(_) => {
      <Delay task={finding.delay}/>
      <ClockStarts finding={finding}/>
    }
  }
}

view ClockStarts(finding: Finding) {
  name = replay.today.job.crew[finding.tiler].name

  <Entry time={finding.started_at}>"{name}’s {finding.culprit.name} is ready"</Entry>
}

view Delay(task: Task, remark: Str? = none) {
  <Entry time={task.from}>
    <strong>{words.doing(task.activity, replay.today.floor)}</strong>
    if remark is some(text) { <span class="remark aside">{text}</span> }
  </Entry>
}

fn time_lost(hold_up: Task) -> Text {
  lost = "{words.length(hold_up.length())} lost"
  match hold_up.activity {
    :sawing(trip) if trip.wait > 0 => "{lost}, {words.length(trip.wait)} of it queuing"
    else => lost
  }
}

table too_much(clock: MortarClock) -> Str {
  :bucket => "More than could be used in time"
  :patch  => "More than could be covered in time"
}

// Whatever is blamed that the entries don't show.
view Postscript(finding: Finding) {
  match finding.blame {
    :hold_up | :size => {}
    :hold_up_and_size(overrun) => {
      <p class="too-big">
        <strong>"The {finding.culprit.name} was also too big"</strong>
        ": steady work alone overran its limit by {words.length(overrun)}."
      </p>
    }
    :laying(overrun) | :hold_up_and_laying(overrun) => {
      <p>
        <strong>"Laying this tile alone"</strong>
        " took {words.length(overrun)} longer than the patch’s limit."
      </p>
    }
  }
}

pub view Diary() {
  today = replay.today

  <section class="diary" aria-label="Diary">
    <p class="hint">
      if not replay.shows_risk {
        "This is the floor as the crew sees it. Turn on Show risk to see more."
      } else if today.closing.flagged().is_empty() {
        "Every tile goes down in time on this day."
      } else if replay.books.flagged().is_empty() {
        "Nothing is at risk yet. Play on, and watch the clocks."
      } else {
        "Select a red tile to jump to the delay behind it."
      }
    </p>
    <ol>
      for (tiler, task) in today.latest_tasks(replay.now, diary_length) key (tiler, task.from) {
        <Entry time={task.from}>
          "{today.job.crew[tiler].name}: {words.doing(task.activity, today.floor)}"
        </Entry>
      }
    </ol>
  </section>
}

// Pressing an entry skips to its time.
view Entry(time: Seconds, children: view()) {
  <li class.reached={time <= replay.now}>
    <button class="plain" on.click={replay.skip_to(time)}>
      <time>"{words.time_of_day(time)} "</time>
      <span>children()</span>
    </button>
  </li>
}
