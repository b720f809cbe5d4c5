.slider {
  display: grid;
  grid-template-columns: var(--name-width, 4.4rem) minmax(4rem, 1fr) var(--reading-width, 5.6rem);
  align-items: center;
  gap: 0.5rem;
  min-height: 1.7rem;
  font-weight: 600;
  white-space: nowrap;
}

.slider > * { grid-column: auto; grid-row: 1 }
input { width: 100%; min-width: 0; margin: 0; touch-action: pan-y pinch-zoom }
.reading { font-weight: 400; font-variant-numeric: tabular-nums }
