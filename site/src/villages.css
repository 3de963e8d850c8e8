.village { border: 1px solid #f6d58e55; background: #f6d58e14; color: var(--candle) }
.village:hover { background: #f6d58e2e }

.chooser { width: min(44rem, 100vw - 1rem); max-width: none }
h2 { margin: 0; outline: 0; font-size: 1.4rem }
h3 { margin: 1rem 0 0; font-size: 1.1rem }

.cards { display: grid; gap: 0.5rem; grid-template-columns: repeat(auto-fill, minmax(min(17rem, 100%), 1fr)); margin-top: 0.8rem }

.stop {
  display: grid;
  grid-template-columns: 1fr auto;
  align-items: center;
  gap: 0.2rem 0.5rem;
  padding: 0.5rem 0.7rem;
  border: 1px solid var(--rule);
  border-radius: 8px;
  background: var(--paper);
  text-align: left;
}
/* A tap leaves a hover behind it, on whichever card opens under the finger. */
@media (hover: hover) {
  .stop:hover { background: var(--selected) }
}
.stop:focus-visible { outline: 2px dotted var(--ink); outline-offset: 2px }
.stop[aria-current="true"] { border-color: var(--wax); box-shadow: 0 0 0 1px var(--wax) }
.stop b { font-size: 1.1rem }
.stop > :global(:nth-child(2n)) { justify-self: end }
.stop small { color: var(--faded); line-height: 1.1; text-align: right }

.honors { display: flex; align-items: center; gap: 0.4rem }

.faces { display: flex; padding-right: 0.6rem }
.faces :global(svg) { flex: none; width: 1.6rem; height: 1.6rem; margin-right: -0.6rem; border-radius: 50%; background: #f8dba4; box-shadow: 0 0 0 1px var(--paper) }

.anywhere { display: flex; align-items: end; gap: 1rem; margin-top: 0.9rem }
.anywhere label { flex: 1 }

/* The look gives this card the color of highlighted text, which can't be read on parchment. */
@media (forced-colors: active) {
  .stop[aria-current="true"] { border-color: Highlight; box-shadow: 0 0 0 2px Highlight; background: ButtonFace; color: ButtonText }
  .stop > * { forced-color-adjust: auto }
}
