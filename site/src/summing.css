/* Only the counts scroll, so the total and the pairs are always in view. The dialog hangs from the
   top of the window, so that no button moves from under a finger when the words below it change. */
.summing {
  display: grid;
  grid-template: "title title" auto "counsel counsel" auto "choices readout" minmax(0, 1fr) "footer footer" auto / minmax(0, 1fr) minmax(0, 1fr);
  gap: 0 1.4rem;
  width: min(52rem, 100vw - 1rem);
  max-width: none;
  max-height: min(42rem, 100dvh - 1rem);
  margin-top: max(0.5rem, (100dvh - 42rem) / 2);
}
h2 { grid-area: title; margin: 0 0 0.5rem; font-size: 1.3rem }
footer { grid-area: footer; margin-top: 0.6rem }
footer .ghost { margin-right: auto }
p { margin: 0; line-height: 1.3 }

.coach { grid-area: counsel; margin: 0 }
.coach :global(.counsel) { min-height: 4rem; margin-bottom: 0.6rem; border-radius: 8px }

.choices { grid-area: choices; margin: 0; display: flex; flex-direction: column; gap: 0.4rem; min-height: 0 }
ul { margin: 0; padding: 0; overflow-y: auto; overscroll-behavior: contain; border-block: 1px solid var(--rule); list-style: none; scroll-padding-block: 0.4rem }
li {
  display: grid;
  grid-template-columns: 1.4rem minmax(0, 1fr) auto 2.2rem auto;
  align-items: center;
  gap: 0.2rem;
  margin: 0;
  padding: 0.15rem 0.3rem;
  touch-action: manipulation;
  user-select: none;
}
li + li { border-top: 1px solid var(--paper-shade) }
li b { white-space: nowrap }
li b::before { content: "→ "; color: var(--faded); font-weight: 400 }
li button { width: 2.75rem; height: 2.5rem }
small { color: var(--faded) }
.times { border-radius: 5px; font-size: 1.15rem; font-weight: 700; line-height: 2.2rem; text-align: center }
.added { background: #dbe7f3; color: #23507c }
.less { background: #f6dcd3; color: #9c1f1f }

.readout { grid-area: readout; margin: 0; display: flex; flex-direction: column; gap: 0.5rem; min-height: 0 }
.triangle { position: relative; display: grid; grid-template: repeat(var(--people), 1.8rem) / repeat(var(--people), minmax(0, 3rem)); gap: 2px }
.cell, .initial { grid-area: var(--row) / var(--column); display: grid; place-items: center; font-size: 0.9rem; font-weight: 700; line-height: 1 }
.cell { border: 1px solid var(--rule); border-radius: 4px }
.cell.settled { border-color: #0000; background: var(--paper-shade); color: var(--faded); font-size: 0.8rem; font-weight: 400 }
.cell.debt { background: #2f6b3c; color: #fff; font-weight: 700 }
.initial { justify-self: center; width: 1.5rem; border-radius: 1rem; color: #fff }
.total { position: absolute; top: 0; right: 0; display: grid; text-align: right }
.total b { font-size: 1.7rem; line-height: 1 }
.key { color: var(--faded); font-size: 0.8rem }

.words { min-height: 4.2rem; overflow-y: auto }
.formula { color: var(--faded) }
.refusal { color: var(--destructive) }

@media (max-width: 620px) and (min-height: 480px) {
  .summing { grid-template: "title" auto "counsel" auto "choices" minmax(5.8rem, 1fr) "readout" auto "footer" auto / minmax(0, 1fr); max-height: calc(100dvh - 1rem); margin-top: 0.5rem; padding: 0.7rem }
  .coach :global(.counsel) { min-height: 4.7rem; padding-inline: 0.5rem }
  .coach :global(p) { font-size: 0.95rem }
  .readout { margin-top: 0.6rem }
  .triangle { grid-template-rows: repeat(var(--people), 1.15rem) }
  .words { height: 3.8rem; min-height: 0; font-size: 0.95rem }
}

/* A phone on its side. */
@media (max-height: 479px) {
  .summing { padding: 0.6rem 0.9rem }
  .readout { overflow-y: auto }
  .triangle { grid-template-rows: repeat(var(--people), 1rem) }
  .words { flex: none; min-height: 0 }
}
