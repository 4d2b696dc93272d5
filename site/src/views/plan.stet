// The floor plan, which fills in as the day goes on.
import page
import extra/zoomable { Zoom, Zoomable }
import ../replay
import ../rules/clocks { Freshness }
import ../rules/floor { Floor, Rect }
import ../rules/ledger { LaidTile }
import ../spotlight
import ./framing
import ./room { Box, Dimensions, Walls }
import ./sheet {
  Sheet, footprint, largest_piece, outline, selection_width, sheet_height, sheet_width, tag_for,
}
import ./yard { Markers, Yard }

live ground = replay.today.floor
live paper = Sheet(@ground)
live tags = @ground.tiles.map(tile => tag_for(@ground, tile))
live to_millimeters = "translate({@paper.left} {@paper.top}) scale({@paper.scale})"

pub view Plan() {
  var zoom = Zoom()

  task frame_the_tile {
    restart on spotlight.framing_requests

    finding = replay.finding else return
    if @zoom.scale == 1.0 { return }
    drawing = page.rect(".drawing") else panic("the plan isn't drawn")
    tile = footprint(@ground, @ground.tiles[finding.laid.tile])
    @zoom = framing.showing(@paper.area_around(tile, 0.0), @zoom, drawing.width / drawing.height)
  }

  <section class="plan" aria-label="The floor">
    <Zoomable
      id={spotlight.plan_id}
      class="plan-viewer"
      label="Floor plan"
      zoom={edit @zoom}
      most={4.0}
    >
      <svg class="drawing" viewBox="0 0 {sheet_width} {sheet_height}">
        <g transform={@to_millimeters}>
          <ChalkLines floor={@ground}/>
          <OpenMortar/>
          for laid in replay.books.laid key laid.tile { <Laid laid={laid}/> }
        </g>
        <Walls floor={@ground} paper={@paper}/>
        <Dimensions floor={@ground} paper={@paper}/>
        if replay.shows_risk { <Tags/> }
        <Selection/>
        <Yard paper={@paper}/>
        <Markers paper={@paper}/>
      </svg>
    </Zoomable>
    <Key/>
  </section>
}

view ChalkLines(floor: Floor) {
  for i, tile in floor.tiles key i { <Box class="chalk" of={outline(floor, tile)}/> }
}

view OpenMortar() {
  <pattern id="comb" width="50" height="50" patternUnits="userSpaceOnUse">
    <path class="ridge" d="M 0 25 H 50"/>
  </pattern>
  for i, patch in replay.books.patches key i {
    for number in patch.uncovered {
      tile = @ground.tiles[number]
      state = if replay.shows_risk {
        clocks.worse_of(replay.books, patch, replay.now)
      } else {
        Freshness.fresh
      }
      <Box class="mortar is-{state.name}" data-tile={tile.name()} of={outline(@ground, tile)}/>
      <Box fill="url(#comb)" of={outline(@ground, tile)}/>
    }
  }
}

view Laid(laid: LaidTile) {
  tile = @ground.tiles[laid.tile]

  if not (laid.is_flagged and replay.shows_risk) {
    <Box class="tile" data-tile={tile.name()} of={outline(@ground, tile)}/>
  } else if @tags[laid.tile] is none {
    <Doubtful laid={laid} piece={largest_piece(tile)}>
      <Box class="tile flagged" data-tile={tile.name()} of={outline(@ground, tile)}/>
    </Doubtful>
  } else {
    <Box
      class="tile flagged sliver"
      role="presentation"
      data-tile={tile.name()}
      of={outline(@ground, tile)}
      on.click={spotlight.select(laid.tile)}
    />
  }
}

// A sliver's button is its tag, which is drawn over the walls and the fixtures.
view Tags() {
  <g transform={@to_millimeters}>
    for laid in replay.books.flagged() key laid.tile {
      tag = @tags[laid.tile] else continue
      <Doubtful laid={laid} piece={tag}><Box class="sliver-tag" of={tag}/></Doubtful>
    }
  </g>
}

// The marks go in the middle of `piece`.
view Doubtful(laid: LaidTile, piece: Rect, children: view()) {
  tile = @ground.tiles[laid.tile]
  (bucket, patch) = clocks.when_laid(replay.today.closing, laid)
  size = F64(min(piece.width, piece.height)) / 20.0

  <g
    class="doubtful"
    role="button"
    tabindex="-1"
    aria-label="Doubtful tile {tile.name()}"
    data-tile={tile.name()}
    on.click={spotlight.select(laid.tile)}
    on.keydown.enter={spotlight.select(laid.tile)}
  >
    children()
    <g transform="translate({piece.x + piece.width / 2} {piece.y + piece.height / 2}) scale({size})">
      <Marks for_bucket={bucket.is_over()} for_patch={patch.is_over()}/>
    </g>
  </g>
}

// The selected tile is outlined even before it's laid. The line runs outside it and any tag, since
// it would hide most of a small one.
view Selection() {
  finding = replay.finding else return
  tile = footprint(@ground, @ground.tiles[finding.laid.tile])
  half = @paper.millimeters(selection_width / 2.0)

  <g transform={@to_millimeters}>
    <Box class="selection" of={tile.grown_by(half)} stroke-width={2 * half}/>
  </g>
}

// These say which clock had run out, without relying on color.
view Marks(for_bucket: Bool = false, for_patch: Bool = false) {
  if for_bucket { <circle class="mark" r="4"/> }
  if for_patch { <path class="mark" d="M -4.5 4.5 L 4.5 -4.5"/> }
}

view Key() {
  <div class="key aside">
    <Sample look="mortar is-fresh" label="Fresh"/>
    if replay.shows_risk {
      <Sample look="mortar is-near_limit" label="Near limit"/>
      <Sample look="mortar is-over_limit" label="Past limit"/>
    }
    <Sample look="tile" label="Laid"/>
    if replay.shows_risk {
      <Sample look="tile flagged" label="Patch too old" for_patch={true}/>
      <Sample look="tile flagged" label="Bucket too old" for_bucket={true}/>
    }
    <label>
      <input
        type="checkbox"
        role="switch"
        checked={replay.shows_risk}
        on.change={replay.set_shows_risk(checked)}
      />
      "Show risk"
    </label>
  </div>
}

view Sample(look: Literal, label: Str, for_bucket: Bool = false, for_patch: Bool = false) {
  <span>
    <svg viewBox="-8 -8 16 16" width="14" aria-hidden="true">
      <rect class={look} x="-8" y="-8" width="16" height="16"/>
      <Marks for_bucket={for_bucket} for_patch={for_patch}/>
    </svg>
    {label}
  </span>
}
