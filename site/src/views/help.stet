// What the invented day takes for granted, and the keyboard shortcuts.
import widgets/dialog
import widgets/shortcuts
import ../keys

pub view Help(on.close) {
  <dialog.Dialog class="help" aria-label="How it works" on.close={on.close()}>
    <h2 tabindex="-1" autofocus>"How it works"</h2>
    <p>
      <strong>"Mortar has two clocks. "</strong>
      "It stiffens in the bucket once it’s mixed, and skins over on the floor once it’s spread. "
      "A bucket’s clock starts when the mixing ends, and a patch’s when the spreading ends, so the "
      "mortar spread first is a little older than its clock. "
      "A tile that goes down after either limit looks like any other, but may never bond."
    </p>
    <p>
      <strong>"This crew doesn’t usually watch them. "</strong>
      "They go on using a bucket until it’s a quarter past its limit, and a patch until it has "
      "lain for twice its limit. They share one saw. They cover a patch before a break, but leave "
      "it for a call or a delivery. Old mortar and leftovers both count as waste."
    </p>
    <p>
      <strong>"With “Watch the clocks” on, they throw mortar away in time. "</strong>
      "Each allows their laying time plus 20% for a tile, and foresees no stop or saw trip. They "
      "spread for only the tiles that would be laid within both limits, and dump the bucket if "
      "that’s none. Before each tile and each saw trip, they scrape up what’s uncovered if one "
      "allowance would take it past either limit. If that’s just one tile, and it needs no trip to "
      "the saw, they hurry it down instead in three quarters of their laying time, unless even "
      "that would be too late. A tiler who couldn’t fit even one tile from a fresh bucket can’t "
      "watch, and keeps the usual habits."
    </p>
    <p>
      <strong>"A day costs its wages, mortar and lifting. "</strong>
      "Wages run from the start to the end of each tiler’s last task, less their lunch. Mortar is "
      "all that was mixed. Lifting counts every tile at risk, though not every tile at risk really "
      "comes loose. Each part is rounded to the nearest dollar, and the cost is their sum."
    </p>
    <p>
      <strong>"Each replay has the same luck. "</strong>
      "The stops fall due at the same times, though they may catch the crew at a better or a worse "
      "moment. Each degree above 20 °C takes 3% off both limits, and each below adds 3%, to the "
      "nearest minute. Every figure is illustrative."
    </p>
    <shortcuts.Sheet commands={keys.commands}/>
    <button on.click={on.close()}>"Close"</button>
  </dialog.Dialog>
}
