main {
  display: grid;
  grid-template-columns: minmax(0, 1fr);
  gap: 1rem;
  max-width: 1240px;
  margin: 0 auto;
  padding: 1rem 1.5rem 3rem;
}

header {
  display: flex;
  flex-wrap: wrap;
  gap: 0.5rem 1rem;
  align-items: center;
  justify-content: space-between;
}

h1 { margin: 0; font-size: 1.8rem; line-height: 1.1 }
hgroup p { margin: 0.15rem 0 0 }

.desk { display: grid; grid-template-columns: minmax(0, 1fr) minmax(19rem, 34%); gap: 1.25rem }

@media (max-width: 740px) {
  main { gap: 0.6rem; padding: 0.75rem 0.5rem 2rem }
  h1 { font-size: 1.4rem }
  hgroup p { display: none }
  .desk { grid-template-columns: minmax(0, 1fr); gap: 0.6rem }
}
