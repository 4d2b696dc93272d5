// The whole day at a glance, with a lane for each tiler. A slider lies over it, for skipping about.
import ../replay
import ../rules/clocks { Run }
import ../rules/day { Activity, Day }
import ../rules/job { hour }
import ../rules/ledger { Seconds }
import ../rules/words
import ./time_slider { TimeSlider }

table Band | label: Str {
  tiling   | "Tiling"
  mortar   | "Mixing, clearing"
  saw      | "Saw"
  away     | "Away"
  late     | "Laid too late"
}

fn band_for(activity: Activity, today: Day) -> Band {
  match activity {
    :laying(tile, _) if today.closing.laid.any(it => it.tile == tile and it.is_flagged) => :late
    :laying(..) | :spreading(_) => :tiling
    :mixing(_) | :scraping(..) | :washing(..) => :mortar
    :sawing(_) | :cutting_ahead(_) => :saw
    :stopped(_) => :away
  }
}

fn percent_through(time: Seconds) -> F64 {
  start = replay.today.start()
  F64(time - start) * 100.0 / F64(replay.today.finish - start)
}

pub view Timeline() {
  <div class="timeline">
    <div class="names aside">
      for i, tiler in replay.today.job.crew key i { <span>{tiler.name}</span> }
    </div>
    <div class="track">
      for tiler in 0..replay.today.shifts.size { <Lane tiler={tiler}/> }
      <div class="future" style.left="{percent_through(replay.now)}%"></div>
      <TimeSlider/>
    </div>
    <Hours/>
  </div>
}

// Across a lane, the unit is a second. Upward, it's a percentage of the clock's limit.
view Lane(tiler: Size) {
  today = replay.today
  shift = today.shifts.get(tiler) else return
  limits = today.closing.limits
  (buckets, patches) = clocks.runs(shift)

  <svg
    class="lane"
    viewBox="{today.start()} -165 {today.finish - today.start()} 215"
    preserveAspectRatio="none"
    aria-hidden="true"
  >
    for run in patches key run.from {
      <path class="patch" d="{climb(run, run.from, limits.patch)} V 0 Z"/>
      if run.to > run.from + limits.patch {
        <path class="patch over" d="{climb(run, run.from + limits.patch, limits.patch)} V -100 Z"/>
      }
    }
    for run in buckets key run.from {
      <path class="bucket" d={climb(run, run.from, limits.bucket)}/>
      if run.to > run.from + limits.bucket {
        <path class="bucket over" d={climb(run, run.from + limits.bucket, limits.bucket)}/>
      }
    }
    <path class="limit-line" d="M {today.start()} -100 H {today.finish}"/>
    for task in shift key task.from {
      <rect
        data-band={band_for(task.activity, today)}
        x={task.from}
        y="8"
        width={task.length()}
        height="38"
      />
    }
    if replay.finding is some(finding) and finding.tiler == tiler {
      <rect
        class="cause"
        x={finding.delay.from}
        y="-162"
        width={finding.delay.length()}
        height="209"
      />
    }
  </svg>
}

// The line of a clock's reading, from `time` to the end of its run.
fn climb(run: Run, time: Seconds, limit: Seconds) -> Text {
  "M {time} {(run.from - time) * 100 / limit} L {run.to} {(run.from - run.to) * 100 / limit}"
}

view Hours() {
  (start, finish) = (replay.today.start(), replay.today.finish)
  first = start.ceil_div(hour) * hour
  step = (finish - start).ceil_div(8 * hour) * hour

  <div class="hours aside" aria-hidden="true">
    for i in 0..(finish - first).ceil_div(step) {
      time = first + i * step
      <span style.left="{percent_through(time)}%">
        {words.clock_time(time)}
        if words.later_day(time) is some(name) { <small>" {name}"</small> }
      </span>
    }
  </div>
}

pub view TimelineKey() {
  <div class="key aside" aria-hidden="true">
    <Sample label="Patch clock"><path class="patch" d="M 0 12 L 12 0 V 12 Z"/></Sample>
    <Sample label="Bucket clock"><path class="bucket" d="M 0 10 L 12 2"/></Sample>
    <Sample label="Limit"><path class="limit-line" d="M 0 6 H 12"/></Sample>
    <Sample label="Past limit"><path class="patch over" d="M 0 12 L 12 0 V 12 Z"/></Sample>
    for band in Band.all {
      <Sample label={band.label}><rect data-band={band} y="2" width="12" height="8"/></Sample>
    }
  </div>
}

view Sample(label: Str, children: view()) {
  <span><svg viewBox="0 0 12 12" width="12">children()</svg>{label}</span>
}
