main {
  display: grid;
  grid-template-columns: minmax(0, 1fr);
  gap: 1rem;
  max-width: 1240px;
  margin: 0 auto;
  padding: 1rem 1.5rem 3rem;
}

header {
  display: flex;
  flex-wrap: wrap;
  gap: 0.5rem 1rem;
  align-items: center;
  justify-content: space-between;
}

h1 { margin: 0; font-size: 1.8rem; line-height: 1.1 }
hgroup p { margin: 0.15rem 0 0 }

.desk { display: grid; grid-template-columns: minmax(0, 1fr) minmax(19rem, 34%); gap: 1.25rem }

@variant stacked {
  main { gap: 0.6rem; padding: 0.75rem 0.5rem 2rem }
  h1 { font-size: 1.4rem }
  hgroup p { display: none }
  .desk { grid-template-columns: minmax(0, 1fr); gap: 0.6rem }
}

/* On a phone, the strip takes the title's place. */
@variant phone {
  main { gap: 0.3rem; padding-top: 0.2rem }
  header { gap: 0 }
  .in-set hgroup { position: absolute; clip-path: inset(50%) }
  .desk { gap: 0.3rem }
}

/* On a laptop, the paper is shorter than the mat, which leaves room for an explanation. */
@variant short-laptop {
  main { gap: 0.5rem; padding-top: 0.5rem }
  h1 { font-size: 1.5rem }
  .in-set hgroup p { display: none }
  .desk { grid-template: auto auto 1fr / minmax(0, 1fr) 40%; gap: 0.5rem 1.25rem }
  .desk > :global(.mat) { grid-area: 1 / 1 / 3 }
}
