.logbook { --background: var(--sheet); padding: 0.7rem 1rem 1rem }
h2 { margin: 0 0 0.5rem; font-size: 1.2rem }
.plane, .result { display: block; white-space: normal }
small { display: block; color: var(--faded) }
.actions { display: flex; gap: 0.3rem }
[aria-pressed=true] { background: var(--ink); color: var(--sheet) }
