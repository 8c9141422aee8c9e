/* Whatever holds the card may set the --hope- variables, to fit it into less room. */
.hope-card {
  display: grid;
  gap: var(--hope-gap, 0.6rem);
  align-content: var(--hope-align, center);
  justify-items: center;
  width: 100%;
  padding: var(--hope-padding, 1.3rem 1rem);
  border-top: 0.5rem solid var(--player);
  border-radius: 0.8rem;
  background: var(--paper);
  color: var(--ink);
  text-align: center;
  animation: turn-over 0.5s backwards;
  --faint: #6a6070;
}

.wish { font: italic var(--hope-wish-size, 1.6rem) / 1.2 var(--serif); text-wrap: balance }
