text { fill: var(--pencil); font-size: 15px; text-anchor: middle; dominant-baseline: central; }
.grid-name { font-size: 13px; }
.blank { fill: var(--paper); }
.hatching { stroke: var(--rule); }
.fixture { stroke: var(--ink); stroke-width: 1.2; }
.wall { fill: none; stroke: var(--ink); stroke-width: 3.5; }
.dimension { fill: none; stroke: var(--pencil); stroke-width: 0.8; }

.fixture-name {
  letter-spacing: 0.14em;
  paint-order: stroke;
  stroke: var(--paper);
  stroke-linejoin: round;
  stroke-width: 10;
  text-transform: uppercase;
}
