h3, p { margin: 0 }
h3 { font-size: 1.15rem }

.lessons { display: grid; grid-template-columns: repeat(3, minmax(0, 1fr)); gap: 0.6rem }

.lesson {
  display: grid;
  gap: 0.1rem;
  place-content: start;
  padding: 0.75rem;
  border: 1px solid var(--border);
  border-radius: 12px;
  text-align: start;
  white-space: normal;
}

.lesson.done { background: light-dark(#eaf8ea, #14361f) }
.lesson:hover { background: var(--muted); border-color: var(--primary) }

.lesson span {
  display: flex;
  gap: 0.3rem;
  align-items: center;
  color: var(--primary-text);
  font-weight: 600;
}

.lesson b { font-size: 1.35rem }
.lesson small { color: var(--muted-foreground) }

form { display: grid; gap: 0.5rem; max-width: none }

.fields {
  display: grid;
  grid-template-columns: minmax(0, 1fr) minmax(0, 1fr) auto;
  gap: 0.6rem;
  align-items: end;
}

input { width: 100%; min-width: 0 }

.sharing {
  display: flex;
  flex-wrap: wrap;
  gap: 0.6rem;
  align-items: center;
  padding-top: 1rem;
  border-top: 1px solid var(--border);
  font-size: 0.9rem;
}

.sharing p { flex: 1 1 18rem }
.sharing button { flex: none }

@variant phone {
  .lessons { grid-template-columns: repeat(2, minmax(0, 1fr)) }
  .lesson { padding: 0.5rem; font-size: 0.9rem }
  .lesson b { font-size: 1.1rem }
}
