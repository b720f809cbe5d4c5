p { margin: 0 }

.count { display: flex; align-items: center; gap: 0.15rem; white-space: nowrap }
.count span:first-child { margin-right: 0.35rem; font-weight: 600 }
.pip { display: flex; font-size: 1.15rem }
.pip :global(svg) { fill: var(--paper-back) }
.spent { opacity: 0.25 }
.spent :global(svg) { fill: none }

.launcher {
  --name-width: 2.8rem;
  --reading-width: 3.4rem;
  display: grid;
  grid-template-columns: 1fr 1fr auto;
  align-items: center;
  gap: 0.25rem 1.25rem;
  padding: 0.65rem 1rem;
}

.launcher button { min-height: 2.6rem; padding-inline: 1.6rem; font-size: 1.05rem }
.launcher [aria-disabled=true] { opacity: 0.45; cursor: not-allowed }

.outcome {
  display: flex;
  flex-wrap: wrap;
  align-items: center;
  gap: 0.5rem;
  min-height: 4.2rem;
  padding: 0.6rem 1rem;
  border-top: 1px solid var(--rule);
}

[role=status] { flex: 1 1 18rem }
.verdict { font: 700 1.1rem / 1.35 var(--font-heading) }
.advice { color: var(--faded) }

@media (max-width: 40rem) {
  .launcher { grid-template-columns: 1fr }
}
