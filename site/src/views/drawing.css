.drawing {
  display: grid;
  gap: 1rem;
  justify-items: center;
  max-width: 40rem;
  margin: 3vh auto;
  text-align: center;
}

h2 { font-size: 2.1rem; line-height: 1.15 }

.backs {
  display: grid;
  grid-template-columns: repeat(2, minmax(0, 13.5rem));
  gap: 6%;
  justify-content: center;
  width: 100%;
  margin: 1.2rem 0;
}

.back {
  display: grid;
  gap: 1rem;
  justify-items: center;
  padding: 1.6rem 0.9rem;
  border: 6px double var(--player);
  border-radius: 1.1rem;
  background: var(--cloth);
  color: var(--player);
  font: 1.15rem var(--serif);
  text-align: center;
  white-space: normal;
  rotate: -3deg;
  transition: rotate 0.25s, translate 0.25s;
}

.back.second { rotate: 3deg }
.back:hover { translate: 0 -0.4rem }
.back.drawn { border-color: var(--seam); color: var(--faint); rotate: 0deg }

.back svg {
  width: 85%;
  height: auto;
  fill: none;
  stroke: currentColor;
  stroke-width: 1.5;
  stroke-linejoin: round;
}
