form { display: grid; gap: 0.5rem; max-width: none }
p { margin: 0 }
textarea { min-height: 8rem; max-height: 40dvh }
button { justify-self: start }

.made {
  padding: 0.5rem 0.75rem;
  background: var(--muted);
  border-radius: 12px;
  overflow-wrap: anywhere;
  user-select: all;
}
