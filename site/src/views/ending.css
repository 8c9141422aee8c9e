.finale, .reveal {
  display: grid;
  grid-template-columns: repeat(auto-fit, minmax(min(21rem, 100%), 1fr));
  gap: 1.4rem 2.5rem;
  max-width: 64rem;
  margin: 1rem auto;
}

h2 { font-size: clamp(1.9rem, 4vw, 2.6rem); line-height: 1.1; scroll-margin-top: 100vh }
.last-words { display: grid; gap: 0.8rem; align-content: center }
.last-words .prose { font-size: 1.3rem }

fieldset {
  display: grid;
  grid-template-columns: repeat(3, 1fr);
  gap: 0.25rem;
  margin: 0;
  padding: 0;
  border: 0;
}

legend { margin-bottom: 0.5rem; font: 1.35rem var(--serif) }

fieldset button {
  display: grid;
  place-items: center;
  padding: 0.55rem 0;
  border: 2px solid transparent;
  border-radius: 0.6rem;
  background: var(--cloth);
}

fieldset :global(.hope-tag) { white-space: normal; overflow-wrap: normal }
fieldset button:hover { border-color: var(--seam) }
fieldset button[aria-pressed="true"] { border-color: var(--player); background: var(--seam) }
.go { grid-column: 1 / -1; justify-self: center }

.reveal { text-align: center }
.reveal h2 { grid-column: 1 / -1 }
.outcome { display: grid; grid-template-rows: 1fr auto; gap: 0.6rem }
