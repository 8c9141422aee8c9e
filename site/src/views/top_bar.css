header { display: flex; flex-wrap: wrap; align-items: center; margin-bottom: 0.7rem }
h1 { margin-right: auto; font-size: 1.3rem; font-style: italic }

.panel { width: 66rem; border: 1px solid var(--seam); background: var(--cloth) }
.close { position: absolute; inset: 0.5rem 0.5rem auto auto }

@media (width < 42rem) {
  .hopes { display: flex; flex: 100%; flex-wrap: wrap; justify-content: center; order: 1 }
  .hopes button { flex-shrink: 1; height: auto; padding-block: 0.6rem; white-space: normal }
}
