text { font-size: 15px; text-anchor: middle; dominant-baseline: central; }
.station text { fill: var(--pencil); letter-spacing: 0.14em; text-transform: uppercase; }
.station :is(path, circle) { fill: var(--paper); stroke: var(--ink); stroke-linejoin: round; stroke-width: 1.2; }

.marker { pointer-events: none; }
.disc circle { fill: var(--crew); stroke: var(--paper); }
.disc text { fill: var(--paper); font-weight: 700; }
