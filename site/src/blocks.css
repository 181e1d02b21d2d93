svg { display: block; overflow: visible }
.pile { width: 100%; pointer-events: none }

.outline {
  fill: var(--block);
  stroke: var(--block-edge);
  stroke-width: 1.2;
  stroke-linejoin: round;
  filter: drop-shadow(0 0 1.5px rgb(0 0 0 / 0.55));
}

.grooves { fill: none; stroke: var(--block-edge); stroke-width: 0.6; opacity: 0.5 }
.shade { fill: var(--block-edge); opacity: 0.35 }

.more {
  fill: white;
  font-size: 15px;
  font-weight: 700;
  text-anchor: middle;
  stroke: #17463c;
  stroke-width: 4;
  paint-order: stroke;
}

@media (prefers-reduced-motion: no-preference) {
  .spot { transition: translate 0.4s }
  .block { animation: arrive 0.8s cubic-bezier(0.65, 0, 0.25, 1) }
}

@keyframes arrive {
  from { translate: var(--from-x) var(--from-y) }
}
