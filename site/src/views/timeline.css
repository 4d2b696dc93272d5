.timeline { display: grid; grid-template-columns: fit-content(4.5rem) minmax(0, 1fr); column-gap: 0.7rem; width: 100%; }
.names, .track { display: grid; grid-auto-rows: minmax(0, 1fr); height: clamp(5.5rem, 12vh, 7rem); }
.names span { align-self: end; overflow: hidden; text-overflow: ellipsis; white-space: nowrap; }
.track { position: relative; }
.lane { width: 100%; height: 100%; }

path { vector-effect: non-scaling-stroke; }
.patch { fill: color-mix(in srgb, var(--wet) 65%, var(--paper)); }
.patch.over { fill: var(--past-limit); }
.bucket { stroke: var(--ink); }
.bucket.over { stroke: var(--past-limit); stroke-width: 3; }
.limit-line { stroke: var(--late); stroke-dasharray: 2 3; stroke-width: 0.8; }

rect { shape-rendering: crispEdges; }
[data-band=tiling] { fill: var(--tile); }
[data-band=mortar] { fill: var(--grout); }
[data-band=saw] { fill: var(--crew); }
[data-band=away] { fill: var(--away); }
[data-band=late] { fill: var(--late); }
.cause { fill: var(--drying); fill-opacity: 0.25; stroke: var(--ink); stroke-width: 2; vector-effect: non-scaling-stroke; }

.future {
  position: absolute;
  inset: 0;
  border-left: 2px solid var(--ink);
  background: color-mix(in srgb, var(--paper) 55%, transparent);
}

.future::before { content: ""; position: absolute; top: -4px; left: -7px; padding: 6px; border-radius: 50%; background: var(--ink); }

.track:has(:global(:focus-visible)) { outline: 2px solid var(--crew); outline-offset: 2px; }

.hours { position: relative; grid-column: 2; height: 1.1rem; font-size: 0.72rem; }
.hours span { position: absolute; translate: -50% 2px; text-align: center; white-space: nowrap; }
.hours small { display: block; font-size: inherit; line-height: 0.9; }
.hours:has(small) { height: 1.8rem; }

.key { display: flex; flex-wrap: wrap; gap: 0.1rem 0.8rem; font-size: 0.75rem; }
.key span { display: flex; align-items: center; gap: 0.3rem; }
