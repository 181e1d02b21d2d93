@import "stet/look";
@import "./screens.css";

@palette { color: #1f6b5a; gray: warm }

:root {
  --font-size: 1rem;
  --radius: 12px;
  --font-sans: ui-rounded, "SF Pro Rounded", "Nunito", "Segoe UI", "Liberation Sans", system-ui, sans-serif;
  --font-heading: "Iowan Old Style", "Palatino Linotype", Georgia, "Liberation Serif", serif;
  --hint: #ffd23f;
  --done: light-dark(#dff5df, #14361f);
  --page: light-dark(#f6f0e4, #191714);
}

html, body { background: var(--page) }

/* Each place keeps its color wherever it appears. */
.place-thousands { --block: #f58f7c; --block-edge: #9c3a28 }
.place-hundreds { --block: #86c1f5; --block-edge: #235f9a }
.place-tens { --block: #a8e07f; --block-edge: #3c7020 }
.place-ones { --block: #ffd766; --block-edge: #8a6200 }

/* The control that the hint is about. It has to win over each control's own shadow. */
.hinted { box-shadow: inset 0 0 0 3px var(--hint), 0 0 12px 2px var(--hint) !important }

/* On a small screen the coach stays at the top, and mustn't cover the focused control. */
html { scroll-padding-top: 9rem }
