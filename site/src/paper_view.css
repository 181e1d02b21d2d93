.paper {
  --ink: #25221d;
  --pencil: #2247a8;
  display: grid;
  grid-template: auto 1fr auto / minmax(0, 1fr);
  gap: 0.5rem;
  padding: 1rem 1.25rem;
  color: var(--ink);
  background:
    linear-gradient(#e0ebf3 1px, transparent 0) 0 0 / 24px 24px,
    linear-gradient(90deg, #e0ebf3 1px, transparent 0) 0 0 / 24px 24px,
    #fffefa;
  border-radius: 6px;
  box-shadow: 0 0 0 1px rgb(60 40 0 / 0.1), 0 10px 24px -12px rgb(60 40 0 / 0.45);
}

h2 { margin: 0; font: 700 1.25rem var(--font-sans); text-align: center }
.how { margin: 0; color: #5c564c; font-size: 0.85rem; text-align: center; text-wrap: balance }

.sum {
  display: grid;
  grid-template: auto 1fr auto auto / 1.6rem;
  grid-auto-columns: minmax(0, 4.6rem);
  justify-content: center;
  padding-bottom: 0.5rem;
}

.minus { grid-area: 3 / 1; font-size: 2.4rem; line-height: 3.5rem; border-bottom: 3px solid }

.digits {
  display: grid;
  grid: subgrid / minmax(0, 1fr);
  grid-row: 1 / span 4;
  background: linear-gradient(color-mix(in srgb, var(--block) 28%, transparent), transparent 80%);
}

abbr {
  background: var(--block);
  font-size: 0.9rem;
  font-weight: 700;
  text-align: center;
  text-decoration: none;
}

/* There's room for two rewrites, so that the sum doesn't move under the pencil. */
.tops { display: flex; flex-direction: column-reverse; min-height: 9.6rem; padding-top: 0.5rem }

.cell {
  position: relative;
  display: grid;
  grid-template-columns: minmax(0, 1fr);
  justify-items: center;
}

.bottom { border-bottom: 3px solid }
.answer { margin-top: 0.7rem }
.rest { outline: none }

.figure {
  position: relative;
  display: block;
  width: 80%;
  color: inherit;
  border-radius: 10px;
  font-size: 2.8rem;
  line-height: 3.5rem;
  text-align: center;
}

.figure:hover { background: rgb(34 71 168 / 0.1) }

.penciled {
  color: var(--pencil);
  font: italic 700 1.6rem / 2.75rem "Chalkboard SE", "Segoe Print", "Comic Neue", var(--font-sans);
  font-synthesis: none;
}

sub.penciled { position: absolute; right: 0; bottom: 0; font-size: 1.2rem; line-height: 1.3 }

.crossed::after {
  content: "";
  position: absolute;
  inset: calc(50% - 1.5px) 10%;
  background: var(--pencil);
  border-radius: 2px;
  rotate: -48deg;
}

.penciled.crossed::after { inset-block: calc(50% - 1px); rotate: -28deg }

input {
  width: 80%;
  min-width: 0;
  height: 2.75rem;
  padding: 0;
  background: rgb(255 255 255 / 0.8);
  border: 2px dashed #7d8fb8;
  border-radius: 10px;
  box-shadow: none;
  text-align: center;
}

.answer input { height: 3.6rem; font-size: 2.4rem }

.tags {
  --tag-size: 0.75rem;
  position: absolute;
  top: -0.4rem;
  right: 0.1rem;
  display: flex;
  gap: 1px;
  pointer-events: none;
}

/* In high contrast, the look leaves a pressed button's colors to the page. */
@media (forced-colors: active) {
  .figure[aria-pressed="true"] { color: ButtonText; background: ButtonFace }
  sub.penciled { color: inherit }
  .crossed::after { background: Highlight }
}

@media (prefers-reduced-motion: no-preference) {
  .crossed::after { animation: strike 0.25s ease-out }
}

@keyframes strike {
  from { clip-path: inset(0 100% 0 0) }
  to { clip-path: inset(0) }
}

@variant stacked {
  .paper { padding: 0.6rem }
  .tops { min-height: 6.8rem }
  h2 { font-size: 1rem }
}

/* Where height is short, the sum is smaller, and its title and help go beside it. */
@variant phone, short-laptop {
  .paper { grid-template: auto 1fr / minmax(0, 1fr) 28%; gap: 0.25rem 0.5rem; padding: 0.5rem }
  h2 { font-size: 1rem }
  .sum { grid-area: 1 / 1 / 3; grid-template-columns: 1.2rem; padding-bottom: 0 }
  abbr { line-height: 1.25 }
  .tops { min-height: 6.65rem; padding-top: 0.4rem }
  .figure, .minus { font-size: 2rem; line-height: 2.25rem }
  .penciled { font-size: 1.3rem; line-height: 2rem }
  sub.penciled { font-size: 1rem }
  input { height: 2rem; min-height: 0 }
  .answer { margin-top: 0.4rem }
  .answer input { height: 2.5rem; font-size: 1.8rem }
}

@variant phone {
  .paper { padding-block: 0.3rem }
  h2 { font-size: 0.9rem }
  .how { font-size: 0.75rem }
  .tags { --tag-size: 0.65rem; right: 0 }
}
