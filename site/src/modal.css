.modal { width: min(46rem, 100vw - 1rem); max-width: none }

header { display: flex; flex-wrap: nowrap; align-items: center; justify-content: space-between }
h2 { margin: 0; font: 700 1.5rem / 1.15 var(--font-heading) }
.contents { display: grid; grid-template-columns: minmax(0, 1fr); gap: 1rem }
