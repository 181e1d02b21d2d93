.kinds {
  display: grid;
  grid: auto auto / auto-flow auto;
  gap: 0.6rem 0.25rem;
  padding: 1rem 0.5rem;
  color: white;
  background: #1f5a4c;
  border-radius: 12px;
}

figure {
  display: grid;
  grid-template-rows: subgrid;
  grid-row: span 2;
  place-items: end center;
  margin: 0;
}

figcaption { align-self: start; color: inherit; font-size: 0.85rem; text-align: center }
figcaption b { display: block }

ol { display: grid; gap: 0.5rem; margin: 0; padding-inline-start: 1.4rem }
p { margin: 0 }

.tip {
  display: grid;
  grid-template-columns: auto 1fr;
  gap: 0.75rem;
  align-items: center;
  padding: 0.75rem;
  background: var(--muted);
  border-radius: 12px;
}
