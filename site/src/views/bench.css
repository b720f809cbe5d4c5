.patterns {
  display: flex;
  align-items: center;
  gap: 0.15rem;
  padding: 0.45rem 0.6rem 0.45rem 0.9rem;
}

h2 { margin: 0 auto 0 0; font-size: 1.2rem }

/* It lies on the mat, so that no slider moves under the pointer when it goes. */
.drawing { position: relative }
.put-back { position: absolute; top: 0.4rem; right: 0.4rem; background: var(--sheet) }

.controls { display: grid; gap: 0.55rem; padding: 0.55rem 0.9rem 0.9rem }
p { margin: 0 }

.made { display: flex; justify-content: space-between; align-items: center; gap: 0.5rem }
.made p { color: var(--faded); font-size: 0.75rem; line-height: 1.3 }
.made b { display: block; color: var(--ink); font-size: 0.875rem }

.folds { display: grid; grid-template-columns: repeat(4, 1fr); gap: 0.35rem }

.folds button {
  display: grid;
  justify-items: center;
  gap: 0.15rem;
  min-width: 0;
  height: auto;
  padding: 0.35rem 0 0.25rem;
  font-size: 0.75rem;
  white-space: nowrap;
}

.folds svg { width: 2.9rem; height: 2.1rem }
.folds polygon { fill: #f4efe2; stroke: var(--faded); stroke-width: 5; stroke-linejoin: round }
.folds .flap { fill: var(--paper-back) }

.figures {
  display: flex;
  justify-content: space-between;
  gap: 0.5rem;
  margin: 0;
  padding-top: 0.55rem;
  border-top: 1px solid var(--rule);
}

.figures div { display: block }
dt, .detail { color: var(--faded); font-size: 0.75rem; font-weight: 400 }

dd {
  margin: 0;
  font-weight: 700;
  font-variant-numeric: tabular-nums;
  line-height: 1.3;
  white-space: nowrap;
}

.habit {
  padding: 0.45rem 0.65rem;
  border-radius: 0.5rem;
  background: #fbe9d3;
  color: #74400b;
  font-size: 0.82rem;
  line-height: 1.35;
}

.habit.good { background: #e0efe6; color: #174f40 }

@media (min-width: 40.01rem) and (max-width: 60rem) {
  .bench { display: grid; grid-template-columns: 1fr 1fr; align-items: start; overflow: hidden }
  .patterns { grid-column: span 2 }
}
