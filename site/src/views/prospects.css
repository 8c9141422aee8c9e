cite { font: 1rem / 1.25 var(--serif) }
.aim cite { color: var(--gold); font-size: 1.15rem }
.aim strong { color: var(--string); white-space: nowrap }

.prospects { padding: 0 0.25rem; list-style: none; text-align: start }

li {
  display: flex;
  gap: 0.5rem;
  align-items: center;
  justify-content: space-between;
  margin: 0;
  padding: 0.25rem 0;
  border-top: 1px solid var(--seam);
  color: var(--faint);
}

li span { display: flex; flex: none; gap: 0.25em; align-items: center; font-size: 0.82rem }
.open { color: var(--paper) }
.open span { color: var(--gold) }
