// A replay of an invented day of floor tiling, which shows the tiles that went onto mortar that had
// been left too long.
import icons { Icon }
import site
import widgets/shortcuts
import widgets/tooltips
import ./keys
import ./replay
import ./spotlight
import ./views/compare { Comparison, Switches }
import ./views/controls { Controls }
import ./views/doubtful { DoubtfulTiles }
import ./views/help { Help }
import ./views/job_form { JobForm }
import ./views/plan { Plan }
import ./views/story { Diary, Story }
import ./views/tilers { Tilers }
import ./views/timeline { Timeline, TimelineKey }
import ./views/totals { Totals }

// A job that's half typed outlasts its tab, as a saved one does.
const config = site.Config { keep_visitors_drafts: true }

view Page() {
  var listener = shortcuts.Listener()

  // A select counts as a text field, but those outside the dialogs list numbers, and so need no
  // letters. Text is only typed in a dialog, whose keys never come here.
  fn hear(key: KeyEvent) {
    chosen = @listener.press(KeyEvent { ..key, in_text_field: false }, keys.commands) else return
    keys.perform(chosen)
  }

  <main id={spotlight.top_id} on.keydown={hear(event)}>
    <Masthead/>
    // layouts.css arranges the board. It keeps room for each line above and below the plan, so tell
    // it of any that you add.
    <div class="board">
      <Switches/>
      <Plan/>
      <section class="player" aria-label="Playback"><Controls/><TimelineKey/><Timeline/></section>
      <Tilers/>
      <div class="findings">
        <Totals/>
        if replay.finding is some(finding) { <Story finding={finding}/> } else { <Diary/> }
      </div>
    </div>
    <Chapter
      title="The same day, sixteen ways"
      lead="The room and the crew stay the same, and each stop falls due at the same time for whoever has tiles left. Tiles at risk, mortar wasted, finishing time and cost are each compared with the day as it happened. Each plan is of the day with the clocks unwatched."
    >
      <Comparison/>
    </Chapter>
    <Chapter
      title="Every doubtful tile of this day"
      lead="A tile is flagged when either clock had passed its limit as it was laid. Select one to jump to the delay behind it."
    >
      <DoubtfulTiles/>
    </Chapter>
    <tooltips.Tooltips/>
  </main>
}

view Masthead() {
  var is_changing_job = false
  var shows_help = false

  <header>
    <hgroup>
      <h1>"Tiling Day Replay"</h1>
      <p class="aside">"How a floor goes wrong, hours before anyone can tell."</p>
    </hgroup>
    <div class="row">
      <p class="aside">"An invented day. The room, crew, times and prices are illustrative."</p>
      <button on.click={@is_changing_job = true}>
        <Icon name={icons.pencil_ruler}/>"Change them"
      </button>
      <button class="ghost" on.click={@shows_help = true}>"How it works"</button>
    </div>
  </header>
  if @is_changing_job { <JobForm on.close={@is_changing_job = false}/> }
  if @shows_help { <Help on.close={@shows_help = false}/> }
}

view Chapter(title: Str, lead: Str, children: view()) {
  <section class="chapter">
    <hgroup><h2>{title}</h2><p class="aside">{lead}</p></hgroup>
    children()
  </section>
}
