.toolbar { display: flex; flex-wrap: wrap; gap: 0.15rem }

@variant phone {
  .toolbar { width: 100%; justify-content: space-between; gap: 0 }
  button { gap: 0.25rem; min-height: 2rem; padding: 0 0.25rem; font-size: 0.85rem }
}
