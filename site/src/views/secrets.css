/* The card's sizes and gaps are all set here, for each kind of window. The rules further down only
   use them, as does hope_card.css for those that begin with --hope-.

   The pointer is still on the closing button when the friend looks back, so the card's height goes
   by the window alone, and no secret can move that button. */
.private {
  --card-width: 33rem;
  --card-height: min(35rem, 100dvh - 6rem);
  --card-gap: 1rem;
  --guess-gap: 1.2rem;
  --heading-size: 2.1rem;
  --hunch-heading-size: 1.15rem;
  --hunch-padding: 0.6rem 0.25rem;
  --choice-padding: 0.9rem;
  --more-height: 1.75rem;
}

@media (width < 30rem) {
  .private { --card-height: min(37rem, 100dvh - 6rem) }
}

/* The hunch goes beside the hope if there's room. Otherwise the hope shrinks, to keep both in view. */
@media (width >= 50rem) {
  .private { --hunch-heading-size: 1.4rem; --hunch-padding: 0.8rem 1rem }
  .private:has(.hunch) { --card-width: 56rem; --card-gap: 0.7rem 1.4rem }
  .secret:has(.hunch) { grid-template-columns: 1.15fr 1fr }
  .hunch { grid-area: 1 / 2 / 4 }
}

@media (width < 50rem) {
  .private:has(.hunch) {
    --card-gap: 0.6rem;
    --hope-gap: 0.3rem;
    --hope-padding: 0.5rem;
    --hope-wish-size: 1.15rem;
  }
}

/* A short window, such as a deep zoom makes, gives nearly all of its height to the card's contents.
   A card with a hunch keeps what's set for it above. */
@media (height < 22rem) {
  .private {
    --card-height: calc(100dvh - 1rem);
    --card-gap: 0.5rem;
    --guess-gap: 0.5rem;
    --heading-size: 1.15rem;
    --hunch-heading-size: 1.15rem;
    --choice-padding: 0.35rem;
    --more-height: 1.25rem;
    --hope-align: start;
    --hope-gap: 0.3rem;
    --hope-padding: 0.3rem 0.5rem;
    --hope-wish-size: 1.15rem;
    max-height: 100dvh;
    padding: 0.25rem 0.5rem;
  }

  .private > .secret { padding-block: 0.5rem }
  .shown .go { padding-block: 0.3rem }
}

.private { width: var(--card-width); border: 1px solid var(--player); background: var(--cloth) }
.private::backdrop { background: #171d2ee8 }

.secret { display: grid; gap: var(--card-gap); justify-items: center; text-align: center }
h2 { font-size: var(--heading-size); line-height: 1.15 }

.shown {
  display: grid;
  grid-template-rows: minmax(0, 1fr) auto;
  gap: 0.25rem;
  height: var(--card-height);
}

/* A hunch makes the card longer, so scrolling past its end mustn't move the shared screen. */
.scroller {
  display: flex;
  flex-direction: column;
  overflow-y: auto;
  overscroll-behavior: contain;
  scroll-padding-bottom: var(--more-height);
}

.scroller .secret { position: relative; flex: 1 0 auto }
.shown .go { justify-self: center }

/* "More below" sticks to the foot of the card. A blank follows the card's last line, and covers those
   words once that line is in view. So nothing has to be measured. */
.more, .scroller .secret::after { height: var(--more-height); background: var(--cloth) }
.scroller .secret::after { content: ""; position: absolute; inset: 100% 0 auto; z-index: 1 }

.more {
  position: sticky;
  bottom: 0;
  display: flex;
  flex: none;
  gap: 0.3em;
  align-items: center;
  justify-content: center;
  border-top: 2px solid var(--cloth);
  box-shadow: inset 0 1px var(--gold);
  color: var(--gold);
  font-weight: 600;
}

.guess { display: grid; gap: var(--guess-gap); align-content: start; width: 100% }

/* There's a column for each of the two questions. */
.choices {
  display: grid;
  grid-template: repeat(3, auto) / 1fr 1fr;
  grid-auto-flow: column;
  gap: 0.5rem;
}

.choices button {
  display: grid;
  place-items: center;
  padding: var(--choice-padding) 0;
  border: 2px solid var(--seam);
  border-radius: 0.6rem;
}

.choices :global(.hope-tag) { white-space: normal; overflow-wrap: normal }
.choices button:hover { border-color: var(--faint) }
.choices button[aria-pressed="true"] { border-color: var(--player); background: var(--seam) }

.granting { display: grid; gap: 0.7rem; align-content: start; padding: 0; list-style: none }
.granting li { display: grid; justify-items: center }
cite { font: 1.1rem / 1.5 var(--serif) }

.another { display: grid; place-items: center; min-height: 2.5rem }

.another button {
  height: 2.5rem;
  padding-inline: 1rem;
  border: 1px solid var(--player);
  border-radius: 2rem;
  background: none;
  color: var(--player);
}

.another button:hover { background: var(--seam) }

.hunch, .outlook { display: grid; gap: 0.4rem; align-content: start; width: 100% }
.hunch { padding: var(--hunch-padding); border-radius: 0.8rem; background: var(--night) }
.hunch h2 { font-size: var(--hunch-heading-size) }
.hunch .choices { gap: 0.3rem }
.hunch .choices button { padding: 0.35rem 0 }
.hunch .choices :global(.hope-tag) { padding-inline: 0.35rem }
