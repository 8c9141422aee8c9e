.event {
  display: grid;
  grid-template: auto 1fr / 1fr auto;
  gap: 0.4rem;
  align-items: start;
  padding: 0.8rem 0.9rem;
  border-radius: 0.8rem;
  background: var(--paper);
  color: var(--ink);
  text-align: start;
  white-space: normal;
  animation: rise 0.45s backwards;
  transition: background 0.15s, box-shadow 0.15s;
}

.event:nth-child(2) { animation-delay: 0.06s }
.event:nth-child(3) { animation-delay: 0.12s }
.event:nth-child(4) { animation-delay: 0.18s }
.event:hover { background: #fffaf0 }
.event:focus-visible { outline: 2px solid var(--paper); outline-offset: 7px }

.event[aria-pressed="true"] {
  background: #fffaf0;
  box-shadow: 0 0 0 2px var(--night), 0 0 0 6px var(--player);
}

.title { font: 600 1.15rem / 1.35 var(--serif) }
.text { grid-column: 1 / -1; font: 1rem / 1.32 var(--serif) }
.note { grid-column: 1 / -1; color: #655b6b; font-size: 0.76rem }

.tugs { font: italic 0.88rem / 1.25 var(--serif) }
.closes { position: relative; display: grid; grid-template-columns: auto 1fr; gap: 0.2rem 0.4rem }
.closed { display: flex; grid-column: 2; gap: 0.3rem; align-items: center }

.letter {
  display: grid;
  place-items: center;
  width: 1.55rem;
  height: 1.55rem;
  border: 1.5px solid var(--ink);
  border-radius: 50%;
  font-size: 0.8rem;
  font-weight: 600;
}

[aria-pressed="true"] .letter { background: var(--player) }

/* Here three cards may share a row, which leaves no room for an ending beside "Rules out". */
@media (42rem <= width < 52rem) {
  .closed { grid-column: 1 / -1 }
}
