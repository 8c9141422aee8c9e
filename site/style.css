@import "stet/look";

@palette { color: #e8674a }

/* The page is a dark table with paper cards on it, whatever the device prefers. */
:root {
  color-scheme: dark;
  --night: #171d2e;
  --cloth: #202942;
  --seam: #3a4668;
  --paper: #f6ecd9;
  --faint: #aab2c8;
  --ink: #2b2530;
  --string: #ff8566;
  --gold: #ffd27a;
  --background: var(--night);
  --foreground: var(--paper);
  --radius: 10px;
  --serif: "Iowan Old Style", "Palatino Linotype", Palatino, Georgia, "Liberation Serif", serif;
  --font-heading: var(--serif);
}

h1, h2, h3 { font-family: var(--serif); font-weight: 500; letter-spacing: 0 }
h1, h2, h3, p, ol, ul { margin: 0 }

.page { max-width: 84rem; margin: 0 auto; padding: 0.9rem clamp(0.9rem, 2.5vw, 2rem) 1.5rem }

/* A player's name can be in any of these, and may be wider than a phone. */
h2, p, button { overflow-wrap: anywhere }

/* Each player has a color, and so does each question. */
.first { --player: #7fd6c8 }
.second { --player: #d3b3ff }
.road { --question: #9cc8f5 }
.place { --question: #ecc774 }
.heart { --question: #f5a9b8 }

.who { color: var(--player); overflow-wrap: anywhere }
.prose { font-family: var(--serif); font-size: 1.15rem; line-height: 1.45 }
.aside { color: var(--faint) }

.eyebrow {
  color: var(--faint);
  font-family: var(--font-sans);
  font-size: 0.75rem;
  letter-spacing: 0.12em;
  text-transform: uppercase;
}

button.go {
  height: auto;
  padding: 0.7rem 1.5rem;
  border: 0;
  border-radius: 2rem;
  background: var(--player, var(--string));
  color: var(--night);
  font-size: 1rem;
  font-weight: 600;
  white-space: normal;
}

button.go:hover:enabled { filter: brightness(1.1) }

/* A heading takes the focus only so that a screen reader says it. */
[tabindex="-1"]:focus { outline: none }

@keyframes rise { from { opacity: 0; translate: 0 0.8rem } }
@keyframes turn-over { from { transform: perspective(60rem) rotateY(90deg) } }

@media (prefers-reduced-motion: reduce) {
  * { animation: none !important; transition: none !important }
}
