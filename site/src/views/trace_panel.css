.trace { container-type: inline-size; padding: 0.7rem 1rem 1rem }
header { display: flex; justify-content: space-between; align-items: center; min-height: 1.9rem }
h2 { margin: 0; font-size: 1.2rem }
p { margin: 0 }
.quiet { color: var(--faded) }

.panes {
  display: grid;
  grid-template-columns: minmax(0, 7fr) minmax(0, 5fr);
  align-items: start;
  gap: 0.75rem 1.25rem;
  margin-top: 0.4rem;
}

fieldset {
  --name-width: 2.2rem;
  --reading-width: 3rem;
  display: block;
  min-width: 0;
  margin: 0;
  padding: 0;
  border: 0;
}

.readout {
  display: flex;
  flex-wrap: wrap;
  gap: 0 1rem;
  color: var(--faded);
  font-variant-numeric: tabular-nums;
}

.readout b { color: var(--ink) }
.readout .stalled { color: var(--stall) }

.notes { display: grid; gap: 0.1rem; margin: 0; padding: 2px; list-style: none }

.notes li { margin: 0 }

.notes button {
  display: grid;
  grid-template-columns: 1.35rem 1fr;
  align-items: start;
  gap: 0 0.55rem;
  width: 100%;
  padding: 0.35rem 0.5rem;
  border-radius: 0.5rem;
  text-align: start;
  white-space: normal;
}

.notes button:hover, .notes .current { background: var(--desk) }

.mark {
  grid-row: span 2;
  border-radius: 50%;
  background: var(--slowing);
  color: #fff;
  font-size: 0.8rem;
  font-weight: 700;
  line-height: 1.35rem;
  text-align: center;
}

.mark.stall { background: var(--stall) }
.detail { color: var(--faded); font-size: 0.8rem; line-height: 1.35 }

@container (max-width: 40rem) { .panes { grid-template-columns: minmax(0, 1fr) } }
