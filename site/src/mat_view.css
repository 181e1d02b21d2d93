.mat {
  display: grid;
  grid-template-rows: 1fr auto;
  container-type: inline-size;
  color: #f3faf6;
  background: radial-gradient(120% 100% at 50% 0, #276b5b, #17463c);
  border-radius: 20px;
  box-shadow: 0 10px 24px -12px rgb(20 40 30 / 0.6);
  overflow: hidden;
  user-select: none;
  -webkit-user-select: none;
  touch-action: manipulation;
}

.places { display: grid; grid: auto auto auto 1fr / auto-flow minmax(0, 1fr) }
.place { display: grid; grid: subgrid / minmax(0, 1fr); grid-row: span 4 }
.place + .place { box-shadow: -1px 0 rgb(255 255 255 / 0.2) }
.place.aimed { background: rgb(255 255 255 / 0.14) }
.place.unused .tally { opacity: 0.6 }
.place.unused .moves { visibility: hidden }

.tally { display: grid; margin: 0; padding: 0.8rem 0 0.2rem; text-align: center; line-height: 1.25 }
.tally b { color: color-mix(in srgb, var(--block) 65%, white); font-size: 1.25rem }
.tally small { color: #cfe5dc; font-size: 0.85rem }

.blocks:has(:global(.block)) { cursor: grab }

.moves { display: flex; gap: 4px; padding: 0.4rem 0.6rem 0.7rem }

.move {
  flex: 1;
  display: grid;
  gap: 0;
  place-content: center;
  justify-items: center;
  min-height: 44px;
  color: inherit;
  background: rgb(255 255 255 / 0.15);
  border-radius: 10px;
  font-size: 0.85rem;
  font-weight: 600;
}

.move:enabled:hover { background: rgb(255 255 255 / 0.28) }
.move:disabled { opacity: 0.3 }
.move:focus-visible { outline: 3px solid white }

.tray {
  display: grid;
  gap: 0.3rem;
  grid-template: 1fr auto / minmax(0, 1fr);
  place-items: center;
  min-height: 92px;
  padding: 0.7rem 0.4rem 0.4rem;
  color: #543d1e;
  background: #ead6b0;
  border-radius: 0;
  box-shadow: inset 0 6px 8px -5px rgb(50 30 0 / 0.6), -1px 0 #cdb584;
  opacity: 1;
  outline-offset: -4px;
}

.tray.aimed, .tray:enabled:hover { background: #f3e2c1 }

.slots { display: flex; flex-wrap: wrap; justify-content: center; gap: 4px; max-width: 146px }
.slot { width: 22px; height: 22px; border: 1.5px dashed #967a47; border-radius: 2px }
.place-thousands .slot { margin: 4px 3px 0 0; box-shadow: 2px -2px #d6bd8c, 4px -4px #d6bd8c }
.place-thousands .slot.filled { box-shadow: 2px -2px #c9644f, 4px -4px #c9644f }
.place-tens .slot { width: 9px; height: 42px }
.place-ones .slot { width: 13px; height: 13px }
.place-ones .slots { max-width: 82px }
.place .slot.filled { background: var(--block); border: 1.5px solid var(--block-edge) }
.place .slot.extra { border: 2.5px solid #b3261e }

.taken {
  display: flex;
  gap: 0.2rem;
  align-items: center;
  font-size: 0.85rem;
  font-weight: 600;
  text-align: center;
}

.taken.over { color: #9b1c15 }

.balance { margin: 0; padding: 0.5rem; color: #3f2d14; background: #dcc293; text-align: center }
.balance b { font-size: 1.2rem; font-variant-numeric: tabular-nums }

/* A falling block passes over the pile and the buttons, and mustn't take their presses. */
.slots { pointer-events: none }

@media (prefers-reduced-motion: no-preference) {
  .slot.filled { animation: drop 0.35s ease-out }
}

@keyframes drop {
  from { translate: 0 -130px; scale: 1.8 }
}

@container (max-width: 620px) {
  .place.unused { display: none }
  .tally { padding-top: 0.5rem }
  .tally b { font-size: min(3.55cqw, 1.1rem); white-space: nowrap }
  .tally small, .taken, .move { font-size: 0.75rem }
  .blocks { width: 100%; max-width: max(120px, 25cqw); margin-inline: auto }
  .moves { flex-wrap: wrap; padding: 0 0.15rem 0.4rem; gap: 2px }
  .move { min-height: 38px; line-height: 1.1 }
  .move:not(.trade) { flex-basis: 100%; order: 1 }
  .tray { min-height: 72px; padding-inline: 0.1rem }
  .slots { gap: 2px }
  .slot { width: 15px; height: 15px }
  .place-tens .slot { width: 7px; height: 30px }
  .balance { font-size: 0.85rem }
  .balance b { font-size: 1rem }
}

/* A phone has to show the paper too. */
@variant phone {
  .tally { padding: 0.25rem 0 0; line-height: 1.15 }
  .blocks { max-width: clamp(66px, 100svh - 598px, 120px) }
  .moves { padding-bottom: 0.2rem }
  .move { min-height: 32px }
  .tray { gap: 0.1rem; min-height: 54px; padding-block: 0.25rem 0.1rem }
  .slot, .place-ones .slot { width: 11px; height: 11px }
  .place-tens .slot { width: 6px; height: 26px }
  .taken { line-height: 1.1 }
  .balance { padding: 0.1rem; line-height: 1.2 }

  /* With fewer columns, the buttons fit in one row, and the blocks get the room. */
  .unused ~ .place .blocks { max-width: clamp(92px, 100svh - 572px, 120px) }
  .unused ~ .place .move { flex-basis: 0; order: 0; min-height: 38px }
}
