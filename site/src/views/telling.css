.telling { display: grid; grid-template-columns: 1.24fr 1.15fr 1fr; gap: 1rem 1.6rem; align-items: center }

.latest { display: grid; gap: 0.3rem }
.latest h2 { font-size: 1.4rem }
.prose { font-size: 1.03rem; line-height: 1.38 }

.questions { display: block; margin: 0.4rem 0 0; padding-top: 0.3rem; border-top: 1px solid var(--seam) }
dt { margin: 0.3rem 0 0.1rem; color: var(--faint); font-size: 0.78rem; font-weight: 400 }
dd { display: flex; flex-wrap: wrap; gap: 0.3rem; margin: 0 }

.move { display: grid; grid-column: 1 / -1; grid-template: "prompt go" "options options" / 1fr auto; gap: 0.9rem 2rem; align-items: end }
.prompt { grid-area: prompt; padding-left: 0.9rem; border-left: 4px solid var(--player); animation: rise 0.4s }
.prompt h2 { font-size: 1.65rem; line-height: 1.2; scroll-margin-top: 3rem }
.prompt .prose { color: var(--faint) }
.prompt cite { color: var(--paper) }
.go { grid-area: go }
.options { display: grid; grid-area: options; grid-auto-columns: 1fr; grid-auto-flow: column; gap: 1rem }
