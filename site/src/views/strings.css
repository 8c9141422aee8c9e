.strings {
  display: grid;
  gap: 1.2rem;
  max-width: 64rem;
  margin: 2.5rem auto;
  animation: rise 0.6s 0.5s backwards;
}

h2, .aside { grid-column: 1 / -1; text-align: center }
h2 { font-size: 1.8rem; line-height: 1.15 }
h3 { margin-bottom: 0.7rem; font-size: 1.35rem; font-style: italic; line-height: 1.2 }

.string { padding: 1rem 1.1rem; border-radius: 1rem; background: var(--cloth) }
ol { display: grid; padding: 0; list-style: none }

li {
  position: relative;
  display: grid;
  grid-template-columns: auto 1fr;
  column-gap: 1rem;
  margin: 0;
  padding: 0.45rem 0;
}

/* Each bead has its own length of the string. It's a border, which a high-contrast theme keeps. */
li::before {
  content: "";
  position: absolute;
  inset: 0 auto 0 calc(1.2rem - 1.5px);
  border-left: 3px solid var(--string);
}

.glass {
  position: relative;
  display: grid;
  grid-row: span 3;
  place-items: center;
  place-self: center;
  width: 2.4rem;
  height: 2.4rem;
  border: 2px solid var(--question, var(--faint));
  border-radius: 50%;
  background: var(--question, var(--cloth));
  color: var(--ink);
  font-size: 1.2rem;
}

.right .glass { outline: 3px solid var(--gold); outline-offset: 2px }
.held { font: 1rem / 1.35 var(--serif) }
.right .held { color: var(--gold) }
.showing { color: var(--faint) }
.passed_over { color: var(--paper) }
.showed { color: var(--player); font-weight: 600 }

@media (36rem <= width < 62rem) {
  .strings { grid-template-columns: 1fr 1fr }
}

/* Where there's room, the strings run across. */
@media (width >= 62rem) {
  ol { grid-template-columns: repeat(6, 1fr) }
  li { grid-template-columns: 1fr; align-content: start; text-align: center }
  li::before { inset: calc(1.65rem - 1.5px) 0 auto; border: 0; border-top: 3px solid var(--string) }
  .glass { grid-row: auto; margin-bottom: 0.7rem }
}
