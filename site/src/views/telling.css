.telling {
  display: grid;
  grid-template-columns: 1.24fr 1.15fr 1fr;
  gap: 1rem 1.6rem;
  align-items: center;
}

.latest { display: grid; gap: 0.3rem }
.latest h2 { font-size: 1.4rem }
.prose { font-size: 1.03rem; line-height: 1.38 }

.questions {
  display: block;
  margin: 0.4rem 0 0;
  padding-top: 0.3rem;
  border-top: 1px solid var(--seam);
}

dt { margin: 0.3rem 0 0.1rem; color: var(--faint); font-size: 0.78rem; font-weight: 400 }
dd { display: flex; flex-wrap: wrap; gap: 0.3rem; margin: 0 }

.move {
  display: grid;
  grid-column: 1 / -1;
  grid-template: "prompt go" "options options" / 1fr auto;
  gap: 0.9rem 2rem;
  align-items: end;
}

.prompt {
  grid-area: prompt;
  padding-left: 0.9rem;
  border-left: 4px solid var(--player);
  animation: rise 0.4s;
}

.prompt h2 { font-size: 1.65rem; line-height: 1.2; scroll-margin-top: 3rem }
.prompt .prose { color: var(--faint) }
.prompt cite { color: var(--paper) }
.foot { display: grid; grid-area: go }

.options {
  display: grid;
  grid-area: options;
  grid-auto-columns: 1fr;
  grid-auto-flow: column;
  gap: 1rem;
}

@media (width < 66rem) {
  .telling { grid-template-columns: 1.24fr 1fr }
  .latest { grid-area: 2 / 1 / auto / -1 }
  .questions { display: grid; grid-template-columns: auto 1fr; gap: 0.3rem 1rem; padding-top: 0.7rem }
  .options:has(> :global(:nth-child(4))) { grid-auto-flow: row; grid-template-columns: 1fr 1fr }
}

/* On a phone the map comes after the cards, and the button stays within reach of a thumb. */
@media (width < 42rem) {
  .telling, .move { display: flex; flex-direction: column; align-items: stretch }
  .questions { display: block }
  .telling > :global(.map) { order: 1 }
  .move .options { display: flex; flex-direction: column }

  /* The button has its place before it's needed, so it never comes up under a finger. */
  .foot {
    position: sticky;
    bottom: 0;
    margin: 0 -0.9rem -0.5rem;
    padding: 0.5rem 0.9rem;
    border-top: 1px solid var(--seam);
    background: var(--night);
  }

  .prompt h2, .options > :global(*) { scroll-margin-bottom: 5rem }
}
