.hint { padding: 0.6rem 1rem 0.8rem; border-top: 1px solid var(--rule) }
h3 { display: flex; flex-wrap: wrap; align-items: baseline; gap: 0 0.6rem; margin: 0 0 0.4rem; font-size: 1.1rem }
h3 small { font: 400 0.875rem var(--font-sans) }
small, .quiet { color: var(--faded) }

dl { display: grid; grid-template-columns: auto 1fr; align-items: baseline; gap: 0.4rem 1rem; margin: 0 }
dt { color: var(--ink); font-weight: 700 }
dd { margin: 0 }
dd small { display: block; margin-top: 0.2rem }
dd button { height: auto; padding-block: 0.3rem; font-size: inherit; text-align: start; white-space: normal }
