.cradle {
  display: block;
  width: 100%;
  border-radius: 1.2rem;
  background: radial-gradient(circle, #2f3b5e, var(--cloth) 75%);
  font-family: var(--serif);
  stroke-linecap: round;
  stroke-linejoin: round;
}

.hand-0 { --skin: #ecc19c; --sleeve: #d9a441 }
.hand-1 { --skin: #d9a479; --sleeve: #5c8d76 }
.hand-2 { --skin: #e4b69a; --sleeve: #a8556a }
.hand-3 { --skin: #b47f5a; --sleeve: #5578b0 }
:global(.circus) .hand-0 { --skin: #a06c48; --sleeve: #ee9fb4 }
:global(.circus) .hand-1 { --skin: #e2b48c; --sleeve: #c4423b }
:global(.circus) .hand-2 { --skin: #d3a074; --sleeve: #7d5bb0 }
:global(.circus) .hand-3 { --skin: #f0c4a8; --sleeve: #3f9294 }
.skin { fill: var(--skin); stroke: var(--night); stroke-width: 2.5 }
.sleeve { fill: var(--sleeve); stroke: var(--night); stroke-width: 2.5 }
.lines { fill: none; stroke: #3a1e1450; stroke-width: 1.8 }
.wrap { fill: none; stroke: #d9492b; stroke-width: 3.5 }

.loop { fill: none; stroke: var(--string); stroke-width: 2.6 }
.loop.slack { stroke: #bd8279 }
.loop.frayed { stroke: #8d93a8; stroke-dasharray: 30 2 3 3 1 22 1 3 3 2 30 }
.loop.close { stroke: #ffa472 }
.loop.knotted { stroke: var(--gold); filter: drop-shadow(0 0 6px #ffd27a80) }

/* The easing overshoots and settles, like a string that's been plucked. */
.strand { transition: d 0.9s linear(0, 1.35 22%, 0.82 44%, 1.09 64%, 0.97 82%, 1), stroke 0.4s }
.knot { fill: var(--cloth); stroke-width: 4.5 }

text { fill: var(--paper); dominant-baseline: middle }
.name { font-size: 28px }
.name tspan { fill: var(--faint); font-size: 21px; font-style: italic }

.tag {
  font-size: 22px;
  font-style: italic;
  text-anchor: middle;
  paint-order: stroke;
  stroke: var(--cloth);
  stroke-width: 7;
}

.string-key { margin-top: 1.4rem; padding-top: 1.2rem; border-top: 1px solid var(--seam) }
.string-key h2 { margin-bottom: 0.3rem; font-size: 1.25rem }

.string-key ul {
  display: grid;
  grid-template-columns: repeat(auto-fit, minmax(6.5rem, 1fr));
  gap: 0.8rem;
  padding: 0.8rem 0 0;
  list-style: none;
}

.string-key li { margin: 0; font: italic 1.1rem / 1.6 var(--serif); text-align: center }

.string-key svg {
  display: block;
  width: 100%;
  border-radius: 0.6rem;
  background: var(--night);
  stroke-linecap: round;
}
