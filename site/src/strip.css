.strip { display: flex; gap: 0.75rem; align-items: center }
.summary { flex: none; margin: 0; font-weight: 700 }
.sums { position: relative; flex: 1; min-width: 0 }

ol {
  display: flex;
  gap: 0.3rem;
  margin: 0;
  padding: 0;
  list-style: none;
  overflow-x: auto;
  scrollbar-width: thin;
  scroll-padding-inline: 2rem;
}

li { flex: none; margin: 0 }

/* This lies over the row's end, so that the sums stay put when it comes and goes. */
.more {
  position: absolute;
  inset-block: 0;
  display: grid;
  align-items: center;
  width: 2rem;
  color: var(--primary-text);
  background: linear-gradient(to var(--inward), var(--page) 60%, transparent);
  pointer-events: none;
}

.more.left { --inward: right; left: 0 }
.more.right { --inward: left; right: 0; justify-items: end }
.more :global(svg) { width: 1.25rem; height: 1.25rem; stroke-width: 3 }

.pick {
  display: grid;
  gap: 0;
  justify-items: center;
  padding: 0.2rem 0.6rem;
  background: var(--card);
  border: 1px solid var(--border);
  border-radius: 10px;
  font-size: 0.9rem;
  line-height: 1.15;
  outline-offset: -3px;
}

.pick small { display: flex; gap: 0.15rem; align-items: center; font-size: 0.75rem }
.pick :global(svg) { width: 1em; height: 1em }
.not_started small { color: var(--muted-foreground) }
.started { background: light-dark(#edf3fa, #1c2633) }
.done { background: var(--done) }
.pick:hover, .pick[aria-current] { border-color: var(--primary-text) }
.pick[aria-current] { box-shadow: inset 0 0 0 1px var(--primary-text) }

/* In high contrast, the look leaves the current button's colors to the page. */
@media (forced-colors: active) {
  .pick[aria-current] {
    color: ButtonFace;
    background: ButtonText;
    border-color: ButtonText;
    outline-color: ButtonFace;
    box-shadow: none;
  }

  .pick[aria-current] small { color: inherit }
}

@variant phone {
  .strip { gap: 0.3rem }
  .summary { max-width: 3.2rem; font-size: 0.8rem; line-height: 1.15; text-align: center }
  .pick { padding: 0.15rem 0.35rem; font-size: 0.8rem }
  .pick small { font-size: 0.7rem }

  .strip > :global(button) {
    flex: none;
    width: 5.2rem;
    min-height: 2.1rem;
    padding: 0 0.2rem;
    font-size: 0.75rem;
    line-height: 1.15;
    white-space: normal;
  }
}
