.carried { position: fixed; z-index: 3; translate: -50% -50%; pointer-events: none }
.carried :global(svg) { rotate: 8deg; scale: 1.2; filter: drop-shadow(0 8px 6px rgb(0 0 0 / 0.4)) }

span {
  position: absolute;
  bottom: calc(100% + 1.2rem);
  left: 50%;
  translate: -50%;
  width: max-content;
  max-width: 9.5rem;
  padding: 0.2rem 0.6rem;
  color: #25221d;
  background: white;
  border-radius: 8px;
  font-size: 0.85rem;
  font-weight: 600;
  text-align: center;
}
