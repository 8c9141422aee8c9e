.map {
  display: block;
  width: 100%;
  /* A high-contrast theme repaints the page behind the map, but not the map's own colors. */
  background: var(--night);
  font: 21px var(--serif);
  text-anchor: middle;
  stroke-linecap: round;
  stroke-linejoin: round;
}

path { fill: none }

.fork { color: #283150; transition: color 0.4s }
.fork.bright { color: #7f8cb5 }
.fork path { stroke: currentColor; stroke-width: 1.3 }
.fork circle { fill: currentColor }

.ending { opacity: 0.25; transition: opacity 0.4s }
.ending.bright { opacity: 1 }
.ending text { fill: var(--paper) }
.bead { color: var(--ink); font-size: 24px }
.bead > circle { fill: var(--question) }

.told { stroke: var(--string); stroke-width: 5 }
.played { fill: var(--string); stroke: var(--night); stroke-width: 2.5 }
.played:is(.first, .second) { fill: var(--player) }

.pin path { stroke: var(--player); stroke-width: 3; stroke-dasharray: 1 7 }
.pin circle { fill: var(--night); stroke: var(--player); stroke-width: 2.5 }
.pin text { fill: var(--paper); font: 600 18px var(--font-sans); dominant-baseline: central }
.pin.marked circle { fill: var(--player) }
.pin.marked text { fill: var(--night) }

.missed { stroke: var(--gold); stroke-width: 5; stroke-dasharray: 1 10 }
.agreement, .pin.marked .halo { fill: none; stroke: var(--gold); stroke-width: 3 }
