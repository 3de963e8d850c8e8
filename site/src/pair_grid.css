/* Each name sits on the diagonal, at the end of its row and the top of its column. */
.grid {
  display: grid;
  grid-template: repeat(var(--people), minmax(1.25rem, 2.8rem)) / repeat(var(--people), minmax(0, 3.4rem)) 1.6rem;
  justify-content: center;
  gap: 2px;
  height: 100%;
}
.grid > * { grid-area: var(--row) / var(--column) }

.heading { align-self: center; white-space: nowrap }

.square {
  display: grid;
  place-items: center;
  min-height: 0;
  padding: 0;
  border: 1px solid var(--rule);
  border-radius: 4px;
  background: var(--card);
  color: var(--faded);
  font-size: 0.85rem;
  line-height: 1;
}
.square.settled { border-color: #0000; background: var(--paper-shade) }
.square.debt { background: #f0cf7c; color: var(--ink); font-weight: 700 }
.square.debt.settled { background: #2f6b3c; color: #fff }
.square[aria-pressed="true"] { box-shadow: 0 0 0 2px var(--ink) }

@media (max-width: 999px) {
  .grid { grid-template-rows: repeat(var(--people), 2.1rem) }
}
