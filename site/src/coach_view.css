.coach {
  display: flex;
  gap: 0.5rem 1rem;
  align-items: center;
  justify-content: space-between;
  /* There's room for the longest speech, so that the mat doesn't move under a finger. */
  min-height: 5.6rem;
  padding: 0.4rem 1.25rem;
  background: var(--card);
  border-radius: 16px;
  box-shadow: 0 0 0 1px var(--border);
  outline: none;
  transition: background-color 0.3s;
}

.hinting { background: light-dark(#fff4c7, #39300f); box-shadow: 0 0 0 2px var(--hint) }
.done { background: var(--done); box-shadow: 0 0 0 2px #3c9a58 }

p { margin: 0; line-height: 1.4 }
.lead { font-size: 1.15rem; font-weight: 700 }
.done .lead { font: 700 1.6rem / 1.3 var(--font-heading) }
.say { margin-top: 0.15rem }

.cue {
  margin-right: 0.2rem;
  color: var(--primary-text);
  font-size: 0.78em;
  font-weight: 700;
  letter-spacing: 0.08em;
  text-transform: uppercase;
}

.buttons { display: flex; flex: none; gap: 0.4rem }

/* The next sum's buttons stay clear of where "Show me" was, in case it's pressed once too often. */
@variant laptop {
  .done { justify-content: start; gap: 2rem }
}

@variant short-laptop {
  .coach { min-height: 5rem; padding-block: 0.2rem }
}

@variant up-to-tablet {
  .lead { font-size: 1rem }
  .say { font-size: 0.9rem }
}

@variant stacked:tall {
  .coach { position: sticky; top: 0.25rem; z-index: 2 }
}

@variant phone {
  .coach { gap: 0.5rem; min-height: 5.6rem; padding: 0.2rem 0.6rem }
  p { line-height: 1.2 }
  .lead { font-size: 0.85rem }
  .done .lead { font-size: 0.95rem; line-height: 1.15 }
  .say { font-size: 0.8rem }
  .buttons { flex-direction: column; gap: 0.25rem }
  .buttons :global(button) { min-height: 2.25rem; padding: 0 0.4rem; font-size: 0.8rem }
  .buttons :global(svg) { display: none }
  .done .buttons :global(button) { max-width: 5.5rem; line-height: 1.15; white-space: normal }
}
