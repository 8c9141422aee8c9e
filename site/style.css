@import "stet/look";

@palette { color: #e8674a }

/* The page is a dark table with paper cards on it, whatever the device prefers. */
:root {
  color-scheme: dark;
  --night: #171d2e;
  --cloth: #202942;
  --seam: #3a4668;
  --paper: #f6ecd9;
  --faint: #aab2c8;
  --ink: #2b2530;
  --string: #ff8566;
  --gold: #ffd27a;
  --background: var(--night);
  --foreground: var(--paper);
  --radius: 10px;
  --serif: "Iowan Old Style", "Palatino Linotype", Palatino, Georgia, "Liberation Serif", serif;
  --font-heading: var(--serif);
}

h1, h2, h3 { font-weight: 500; letter-spacing: 0 }

.page { max-width: 84rem; margin: 0 auto; padding: 0.9rem clamp(0.9rem, 2.5vw, 2rem) 1.5rem }
