// The switches that replay the day differently, and all sixteen endings side by side.
import ../replay
import ../rules/cost { Dollars }
import ../rules/job { WhatIf, extra_warmth }
import ../rules/outcome { Outcome }
import ../rules/words
import ../spotlight
import ./room { Box }
import ./sheet { outline, tag_for }

live outcomes = outcome.of_every_replay(replay.job)

pub view Switches() {
  (job, what_if) = (replay.job, replay.what_if)
  smaller = job.patch_size(WhatIf { smaller_patches: true })
  cuts = replay.today.floor.tiles.count(tile => tile.needs_cut)
  ending = Outcome(replay.today)

  <section class="switches" aria-label="Replay the same day with a change">
    <h2 class="caption">"Same day, with"</h2>
    <Switch
      label="Smaller patches"
      detail="{smaller.with_noun("tile", "tiles")}, not {job.patch_tiles}"
      is_on={what_if.smaller_patches}
      on.flip={replay.suppose(WhatIf { ..replay.what_if, smaller_patches: value })}
    />
    <Switch
      label="Warmer air"
      detail="{job.air + extra_warmth} °C, not {job.air}"
      is_on={what_if.warmer_air}
      on.flip={replay.suppose(WhatIf { ..replay.what_if, warmer_air: value })}
    />
    <Switch
      label="Cuts beforehand"
      detail="{cuts.with_noun("cut", "cuts")}, then mix"
      is_on={what_if.cuts_beforehand}
      on.flip={replay.suppose(WhatIf { ..replay.what_if, cuts_beforehand: value })}
    />
    <Switch
      label="Watch the clocks"
      detail="scrape up in time"
      is_on={what_if.watches_clocks}
      on.flip={replay.suppose(WhatIf { ..replay.what_if, watches_clocks: value })}
    />
    <div class="ending">
      <h2 class="caption">"By the end"</h2>
      <Figures ending={ending}/>
    </div>
    <TooShort ending={ending}/>
  </section>
}

view Switch(label: Str, detail: Str, is_on: Bool, on.flip: Bool) {
  <label>
    <input
      type="checkbox"
      role="switch"
      aria-label={label}
      checked={is_on}
      on.change={on.flip(checked)}
    />
    <span class="switch-words">{label} <span class="aside">{detail}</span></span>
  </label>
}

pub view Comparison() {
  <div class="comparison">
    for warmer_air in [false, true] {
      limits = replay.job.limits(WhatIf { warmer_air })
      <h3>
        "At {replay.job.temperature(WhatIf { warmer_air })} °C "
        <span class="aside">
          "a bucket lasts {words.length(limits.bucket)}, and a patch {words.length(limits.patch)}"
        </span>
      </h3>
      for ending in @outcomes.filter(it => it.what_if.warmer_air == warmer_air) key ending.what_if {
        if not ending.what_if.watches_clocks { <Card unwatched={ending}/> }
      }
    }
  </div>
}

table title_for(warmer_air: Bool, smaller_patches: Bool, cuts_beforehand: Bool) -> Str {
  false | false | false => "As it happened"
  true  | false | false => "Warmer air alone"
  _     | true  | false => "Smaller patches"
  _     | false | true  => "Cuts beforehand"
  _     | true  | true  => "Both precautions"
}

// A card has an unwatched ending and its plan, with the watched twin beside it.
view Card(unwatched: Outcome) {
  what_if = unwatched.what_if
  title = title_for(what_if.warmer_air, what_if.smaller_patches, what_if.cuts_beforehand)
  twins = @outcomes.filter(it => WhatIf { ..it.what_if, watches_clocks: false } == what_if)

  <article>
    <h4>{title}</h4>
    <Thumbnail at_risk={unwatched.at_risk}/>
    for ending in twins key ending.what_if { <Twin title={title} ending={ending}/> }
  </article>
}

view Twin(title: Str, ending: Outcome) {
  what_if = ending.what_if
  air = replay.job.temperature(what_if)

  <div class="twin" aria-current={what_if == replay.what_if}>
    <header>
      <h5>
        if what_if.watches_clocks { "Watched" } else { "Unwatched" }
      </h5>
      <button
        class="small"
        aria-label="Play: {title} at {air} °C{if what_if.watches_clocks { ", watched" } else { "" }}"
        on.click={spotlight.play_from_start(what_if)}
      >
        "Play"
      </button>
    </header>
    <Figures ending={ending}/>
    <dl class="parts aside">
      <Part title="Wages" amount={ending.cost.wages}/>
      <Part title="Mortar" amount={ending.cost.mortar}/>
      <Part title="Lifting" amount={ending.cost.lifting}/>
    </dl>
    <div>
      if ending.is_cheapest_of(@outcomes) { <p class="cheapest">"Cheapest at {air} °C"</p> }
      <TooShort ending={ending}/>
    </div>
  </div>
}

view Part(title: Str, amount: Dollars) {
  <div><dt>{title}</dt><dd>{words.dollars(amount)}</dd></div>
}

view Thumbnail(at_risk: [Size]) {
  floor = replay.today.floor
  (width, depth, size) = (floor.walls.width, floor.walls.height, floor.tile_size)
  across = List.filled_by(floor.rows(), row => "M 0 {row * size} H {width}")
  down = List.filled_by(floor.columns(), column => "M {column * size} 0 V {depth}")

  <svg viewBox="0 0 {width} {depth}" aria-hidden="true">
    <Box class="sound" of={floor.walls}/>
    for tile in at_risk {
      <Box class="hollow" of={outline(floor, floor.tiles[tile])}/>
    }
    <path class="joints" d={(across + down).join(" ")}/>
    for fixture in floor.fixtures key fixture.name { <Box class="built-in" of={fixture.rect}/> }
    <Box class="walls" of={floor.walls}/>
    for tile in at_risk {
      if tag_for(floor, floor.tiles[tile]) is some(tag) { <Box class="hollow-tag" of={tag}/> }
    }
  </svg>
}

// Under the switches this adds a line above the plan, which layouts.css allows for.
view TooShort(ending: Outcome) {
  if not ending.unable_to_watch.is_empty() {
    <p class="too-short aside worse">
      "The limits are too short for {words.list_of(ending.unable_to_watch)} to watch the clocks."
    </p>
  }
}

// Each figure is compared with the day as it happened.
view Figures(ending: Outcome) {
  original = @outcomes[0]
  tiles = ending.at_risk.size - original.at_risk.size
  mortar = ending.wasted - original.wasted
  minutes = ending.minutes_after(original)
  dollars = ending.cost.total() - original.cost.total()
  is_replay = ending.what_if != original.what_if

  <dl class="figures">
    <Figure title="At risk" amount={ending.at_risk.size.with_noun("tile", "tiles")}>
      if is_replay { <Difference by={tiles} size="{tiles.abs()}"/> }
    </Figure>
    <Figure title="Wasted" amount="{ending.wasted} kg">
      if is_replay { <Difference by={mortar.units} size="{mortar.abs()} kg"/> }
    </Figure>
    <Figure title="Finish" amount={words.time_of_day(ending.finish)}>
      if is_replay { <Difference by={minutes} size="{minutes.abs()} min"/> }
    </Figure>
    <Figure title="Cost" amount={words.dollars(ending.cost.total())}>
      if is_replay {
        <Difference by={dollars} size={words.dollars(dollars.abs())}/>
      }
    </Figure>
  </dl>
}

view Figure(title: Str, amount: Str, children: view()) {
  <div><dt class="caption">{title}</dt><dd><b>"{amount} "</b>children()</dd></div>
}

view Difference(by: Int, size: Str) {
  <span class="aside" class.better={by < 0} class.worse={by > 0}>
    if by == 0 { "same" } else if by < 0 { "−{size}" } else { "+{size}" }
  </span>
}
