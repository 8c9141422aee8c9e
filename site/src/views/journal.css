.journal { display: grid; gap: 1rem; max-width: 64rem; margin: 0 auto }
h2 { font-size: 1.8rem }
h3 { margin-bottom: 0.3rem; color: var(--string); font-size: 1.2rem; font-style: italic }

section {
  display: grid;
  grid-template-columns: repeat(auto-fit, minmax(min(21rem, 100%), 1fr));
  gap: 0.7rem 2.5rem;
  padding-top: 1rem;
  border-top: 1px solid var(--seam);
}

ul { display: grid; gap: 0.4rem; align-content: center; padding: 0; list-style: none; container-type: inline-size }
li { display: flex; flex-wrap: wrap; gap: 0.1rem 0.6rem; justify-content: space-between; margin: 0 }
li:not(:last-child) { opacity: 0.7 }
cite { font: italic 1rem var(--serif) }

/* An ending's three tags seldom fit beside it, so they always go below, and all break alike. */
.endings li { flex-direction: column }
.endings :global(.leanings) { display: grid; grid-template-columns: repeat(3, 7rem); justify-items: start }

@container (width < 22rem) {
  .endings :global(.leanings) { grid-template-columns: repeat(2, 7rem) }
}
