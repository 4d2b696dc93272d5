.plan { display: grid; align-content: center; gap: 0.25rem; min-width: 0; padding: 0.25rem 0.75rem 0.6rem; }
.drawing { display: block; width: 100%; max-height: max(24rem, 100dvh - 23.5rem - var(--notice-height, 0rem)); }

.chalk, .tile, .sliver-tag { vector-effect: non-scaling-stroke; stroke-width: 0.7; }
.chalk { fill: none; stroke: var(--rule); }
.tile { fill: var(--tile); stroke: var(--grout); }
.tile.flagged, .sliver-tag { fill: var(--late); stroke: var(--paper); }
.mark { fill: none; stroke: var(--paper); stroke-linecap: round; stroke-width: 1; }

.ridge { stroke: var(--paper); stroke-opacity: 0.65; stroke-width: 16; }
.mortar.is-fresh { fill: var(--wet); }
.mortar.is-near_limit { fill: var(--drying); }
.mortar.is-over_limit { fill: var(--past-limit); }

.key { display: flex; flex-wrap: wrap; align-items: center; justify-content: center; gap: 0.2rem 0.8rem; font-size: 0.75rem; }
.key span { display: flex; align-items: center; gap: 0.3rem; }
.key label { font-size: inherit; }

.doubtful, .sliver { cursor: pointer; outline: none; }
.doubtful:hover :is(.tile, .sliver-tag) { fill: color-mix(in srgb, var(--late) 75%, var(--ink)); }
.selection { fill: none; stroke: var(--ink); pointer-events: none; }

/* In one column, the clocks and the time of day have to fit under the plan. */
@media (width < 45rem), (width < 70rem) and (orientation: portrait) {
  .drawing { max-height: max(12rem, 100dvh - 29rem); }
}

/* The zoom buttons stand outside the frame, or they could cover a tile or its tag. */
@media (width >= 45rem) {
  .plan :global(#floor-plan) { margin-right: -0.75rem; padding-right: 2.25rem; }
  .plan :global(:has(> button)) { flex-direction: column; }
  .plan :global(button) { width: 1.5rem; min-width: 0; height: 1.5rem; min-height: 0; padding: 0; }
}

@media (width < 45rem) {
  .plan { padding-inline: 0.25rem; }
  .plan :global(#floor-plan) { padding-bottom: 3rem; }
}
