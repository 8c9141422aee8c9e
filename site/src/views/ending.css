.finale, .reveal {
  display: grid;
  grid-template-columns: repeat(auto-fit, minmax(min(21rem, 100%), 1fr));
  gap: 1.4rem 2.5rem;
  max-width: 64rem;
  margin: 1rem auto;
}

h2 { font-size: clamp(1.9rem, 4vw, 2.6rem); line-height: 1.1; scroll-margin-top: 100vh }
.last-words { display: grid; gap: 0.8rem; align-content: center }
.last-words .prose { font-size: 1.3rem }

.guessers {
  display: grid;
  grid-column: 1 / -1;
  grid-template-columns: repeat(2, minmax(0, 17rem));
  gap: 1rem;
  justify-content: center;
}

.guessers button {
  padding: 1.3rem 0.7rem;
  border: 6px double var(--player);
  border-radius: 1.1rem;
  background: var(--cloth);
  color: var(--player);
  font: 1.15rem var(--serif);
  text-align: center;
  white-space: normal;
}

.guessers .guessed { border-color: var(--seam); color: var(--faint) }
.awaited, .go { grid-column: 1 / -1; justify-self: center; text-align: center }

.reveal { text-align: center }
.reveal h2 { grid-column: 1 / -1 }
.outcome { display: grid; grid-template-rows: 1fr auto; gap: 0.6rem }
