.help { width: min(36rem, 100vw - 2rem); max-width: none; background: var(--sheet) }
h2 { outline: none }
.lessons { display: grid; grid-template-columns: auto 1fr; gap: 0.45rem 1rem }
.lessons dt { color: var(--ink); font-weight: 700 }
.lessons dd { margin: 0 }
