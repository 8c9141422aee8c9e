.home {
  display: grid;
  grid-template-columns: repeat(auto-fit, minmax(min(24rem, 100%), 1fr));
  gap: 2rem 3.5rem;
  align-items: center;
  margin: 6vh 0 7vh;
}

form { display: grid; gap: 1rem }
h1 { font-size: clamp(2.3rem, 4.6vw, 3.8rem); line-height: 1; scroll-margin-top: 100vh }

.lost {
  padding: 0.6rem 1rem;
  border-inline-start: 4px solid var(--gold);
  background: var(--cloth);
  color: var(--gold);
}

.shelf button {
  display: grid;
  gap: 0.3rem;
  align-content: start;
  padding: 0.8rem 1rem;
  border: 2px solid var(--seam);
  border-radius: 0.8rem;
  text-align: start;
  white-space: normal;
}

.shelf [aria-pressed="true"] { border-color: var(--string); background: var(--cloth) }
.shelf cite { font: italic 1.2rem / 1.2 var(--serif) }

.shelf, .names { display: grid; grid-template-columns: 1fr 1fr; gap: 1rem }
.names input { min-width: 0; background: var(--cloth) }
.go { justify-self: start }

.rules {
  display: grid;
  grid-template-columns: repeat(auto-fit, minmax(min(11rem, 100%), 1fr));
  gap: 1.2rem 1.6rem;
  padding: 0;
  list-style: none;
  color: var(--faint);
}

.rules li { counter-increment: rule }
.rules h2 { margin-bottom: 0.3rem; color: var(--paper); font-size: 1.25rem }
.rules h2::before { content: counter(rule) ". "; color: var(--string) }
