section { padding-inline: 0.25rem; outline: none }
h2 { margin: 0 0 0.5rem; font-size: 1.25rem }
p { margin: 0 }
ol, ul { display: grid; gap: 0.5rem; margin: 0; padding: 0; list-style: none }

li {
  display: grid;
  gap: 0.1rem 0.65rem;
  align-items: center;
  padding: 0.6rem 0.85rem;
  border-radius: 12px;
}

.partners li {
  grid-template-columns: auto 1fr 1fr;
  background: var(--card);
  box-shadow: 0 0 0 1px var(--border);
}

.written { color: light-dark(#2247a8, #a9c1ff) }
.remark { font-style: italic }

.strays li {
  grid-template-columns: auto 1fr auto;
  padding-top: 0.4rem;
  background: light-dark(#ffe9d6, #3b2515);
  box-shadow: 0 0 0 1px light-dark(#eebf97, #6b4222);
}

.strays li.early {
  background: light-dark(#edf3fa, #1c2633);
  box-shadow: 0 0 0 1px light-dark(#c9d7e8, #35465c);
}

q { grid-column: 1 / -1 }

@media (prefers-reduced-motion: no-preference) {
  /* The delay keeps the 1 of a 12 from being explained while it's typed. */
  .strays li { animation: appear 0.3s 0.5s backwards }
}

@keyframes appear {
  from { opacity: 0 }
}

@variant side-by-side {
  .partners { grid-area: 2 / 1 }
}

@variant short-laptop {
  h2 { margin-bottom: 0.25rem; font-size: 1.05rem }
  .partners { grid-area: 3 / 1; padding-top: 0.5rem }
  .strays { grid-area: 2 / 2 / 4 }
}

@variant phone {
  section { padding-top: 0.5rem }
  .partners li { grid-template-columns: auto 1fr }
  .partners li div { grid-column: 2 }
}
