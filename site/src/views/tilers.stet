// What each tiler is doing, and their two clocks.
import ../replay
import ../rules/clocks { Reading }
import ../rules/job { minute }
import ../rules/words
import ../spotlight
import ./yard { MarkerIcon }

pub view Tilers() {
  <section id={spotlight.crew_id} class="tilers" aria-label="The crew and their clocks">
    for number, tiler in replay.today.job.crew key number {
      <Tiler number={number} name={tiler.name} sign={words.markers(replay.today.job.crew)[number]}/>
    }
  </section>
}

view Tiler(number: Size, name: Str, sign: Char) {
  task = replay.today.task_at(number, replay.now)
  doing = task.map(it => words.doing(it.activity, replay.today.floor)) else "Finished"
  bucket = clocks.bucket_in_use(replay.books, number)
  patch = clocks.open_patch(replay.books, number)

  <article id={spotlight.tiler_id(number)}>
    <header>
      <MarkerIcon class="sign" sign={sign}/>
      <h2>{name}</h2>
      <p class="doing">{doing}</p>
    </header>
    <Clock
      title="Bucket age"
      reading={bucket.map(it => clocks.of_bucket(replay.books, it, replay.now))}
      detail={bucket.map(it => "{it.mortar} kg left") else "No bucket in use"}
    />
    <Clock
      title="Patch uncovered"
      reading={patch.map(it => clocks.of_patch(replay.books, it, replay.now))}
      detail={
        patch.map(it => "{it.uncovered.size.with_noun("tile", "tiles")} to go") else "No open patch"
      }
    />
  </article>
}

view Clock(title: Str, reading: Reading?, detail: Str) {
  percent = reading.map(it => min(100, it.age * 100 / it.limit)) else 0

  <div class="clock" data-state={reading?.freshness()}>
    <h3 class="caption">{title}</h3>
    <p class="age">
      if reading is some(shown) {
        "{shown.age / minute}"
        <small>" min "</small>
        "{(shown.age % minute).zero_pad(2)}"
        <small>" s"</small>
      } else {
        "–"
      }
    </p>
    <div class="gauge"><div style.width="{percent}%"></div></div>
    <p class="detail aside">{detail}</p>
    if reading is some(shown) {
      limit = words.length(shown.limit)
      <p class="limit aside">
        if shown.is_over() { "past its {limit} limit" } else { "limit {limit}" }
      </p>
    }
  </div>
}
