// The tiles and the mortar so far.
import ../replay
import ../rules/ledger { Kilos }

pub view Totals() {
  books = replay.books

  <section class="totals" aria-label="So far">
    <dl class="counts">
      <div>
        <dt class="caption">"Tiles laid"</dt>
        <dd>"{books.laid.size}" <small>" of {replay.today.floor.tiles.size}"</small></dd>
      </div>
      <div>
        <dt class="caption">"At risk so far"</dt>
        <dd class.at-risk={not books.flagged().is_empty()}>"{books.flagged().size}"</dd>
      </div>
    </dl>
    <dl class="balance">
      <Amount label="In buckets" mortar={books.in_buckets()}/>
      <Amount label="On the floor" mortar={books.on_floor()}/>
      <Amount label="Thrown away" mortar={books.thrown_away}/>
      <Amount label="Mortar mixed" mortar={books.mixed}/>
    </dl>
  </section>
}

view Amount(label: Str, mortar: Kilos) {
  <div><dt>{label}</dt><dd>"{mortar} kg"</dd></div>
}
