@import "stet/look";

@palette { color: #1f6a5c; gray: warm }

:root {
  --font-heading: "Iowan Old Style", "Palatino Linotype", Palatino, Georgia, "Liberation Serif", serif;
  --font-size: 14px;
  --desk: #f3ecdd;
  --sheet: #fffcf5;
  --rule: #e0d4bb;
  --ink: #23303d;
  --faded: #675e50;
  --paper: #fffefa;
  --paper-back: #f59e83;
  --ribbon: #d6336c;
  --gold: #b97d06;
  --warm: #e8742c;
  --cool: #2d8bc4;
  --slowing: #7048c8;
  --stall: #d92d20;
}

html, body, .page { background: var(--desk); color: var(--ink) }
h1, h2, h3 { font-family: var(--font-heading) }

/* In a short window the page narrows, so that the hall and its Launch button fit on one screen. */
.page {
  max-width: clamp(66rem, (100vh - 17rem) * 1.88 + 24rem, 110rem);
  margin-inline: auto;
  padding: 0 1.25rem 2rem;
}

/* It stays in view, since a reload comes back to wherever the page was scrolled. */
.unread {
  position: sticky;
  top: 0.25rem;
  z-index: 2;
  margin: 0.25rem 0 0;
  padding-block: 0.4rem;
  border: 1px solid var(--gold);
  font-weight: 600;
}

.masthead {
  display: flex;
  flex-wrap: wrap;
  align-items: center;
  gap: 0.25rem 0.6rem;
  padding-block: 0.6rem;
}

.masthead h1 { margin: 0 auto 0 0; font-size: 1.6rem; white-space: nowrap }
.masthead h1 em { color: var(--faded); font-weight: 400 }

.challenges { max-width: 100%; gap: 0.2rem; border: 0; box-shadow: none; overflow-x: auto }

.challenges [role=tab] {
  display: grid;
  gap: 0;
  justify-items: center;
  height: auto;
  padding: 0.3rem 0.7rem;
  border: 0;
  border-radius: 0.5rem;
  line-height: 1.25;
  white-space: nowrap;
}

.challenges [role=tab][aria-selected=true] {
  background: var(--ink);
  color: var(--sheet);
  box-shadow: none;
  --gold: #f5c24d;
}

.finale {
  margin: 0 0 0.75rem;
  padding: 0.55rem 1rem;
  border-radius: 0.75rem;
  background: #fbe7a8;
  text-align: center;
}

.play {
  display: grid;
  grid-template: "bench stage" auto "bench trace" 1fr / 20.5rem minmax(0, 1fr);
  align-items: start;
  gap: 1rem;
  padding: 0;
}

.bench { grid-area: bench }
.stage { grid-area: stage }
.records { grid-area: trace; display: grid; grid-template-columns: minmax(0, 1fr); gap: 1rem }

@media (min-width: 60.01rem) and (min-height: 44rem) {
  .bench { position: sticky; top: 1rem }
  .unread ~ main .bench { top: 3.25rem }
}

/* Each part of the page is a sheet of paper on the desk. */
.stage, .sheet {
  min-width: 0;
  border: 1px solid var(--rule);
  border-radius: 0.75rem;
  background: var(--sheet);
  box-shadow: 0 1px 3px #4a34161a;
}

.briefing {
  display: flex;
  flex-wrap: wrap;
  justify-content: space-between;
  align-items: center;
  gap: 0.5rem 1rem;
  padding: 0.65rem 1rem;
}

.briefing h2 { margin: 0; font-size: 1.35rem }

h2 small {
  margin-left: 0.4rem;
  color: var(--faded);
  font-size: 0.95rem;
  font-style: italic;
  font-weight: 400;
}

.briefing p { margin: 0; color: var(--faded) }

@media (max-width: 60rem) {
  .page { padding-inline: 0.5rem }
  .play { grid-template: "stage" "bench" "trace" / minmax(0, 1fr); gap: 0.75rem }
  .masthead h1 { font-size: 1.35rem }
  .challenges { order: 1; flex-wrap: wrap; width: 100% }
  .challenges [role=tab] { flex: 1 0 5.2rem; padding-inline: 0.5rem }
}
