// A replay of an invented day of floor tiling, which shows the tiles that went onto mortar that had
// been left too long.
import widgets/tooltips
import ./replay
import ./views/controls { Controls }
import ./views/plan { Plan }
import ./views/story { Diary, Story }
import ./views/tilers { Tilers }
import ./views/timeline { Timeline, TimelineKey }
import ./views/totals { Totals }

view Page() {
  <main>
    <header>
      <hgroup>
        <h1>"Tiling Day Replay"</h1>
        <p class="aside">"How a floor goes wrong, hours before anyone can tell."</p>
      </hgroup>
    </header>
    <div class="board">
      <Tilers/>
      <Plan/>
      <div class="findings">
        <Totals/>
        if replay.finding is some(finding) { <Story finding={finding}/> } else { <Diary/> }
      </div>
      <section class="player" aria-label="Playback"><Controls/><TimelineKey/><Timeline/></section>
    </div>
    <tooltips.Tooltips/>
  </main>
}
