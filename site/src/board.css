.board { display: flex; flex-direction: column; grid-area: board }

header { display: flex; align-items: center; gap: 0.2rem; padding: 0.5rem 0.6rem 0 0.9rem }
h2 { margin: 0 auto 0 0; font-size: 1.15rem }
p { margin: 0; line-height: 1.3 }

.frame { display: grid; container-type: size; height: min(100vw, 34rem) }

.legend {
  display: flex;
  flex-wrap: wrap;
  justify-content: center;
  gap: 0 0.9rem;
  margin: 0 auto;
  max-width: 25rem;
  padding: 0.3rem 0.5rem;
  list-style: none;
  color: var(--faded);
  font-size: 0.8rem;
}
.legend li { display: flex; align-items: center; gap: 0.25rem; margin: 0 }
.legend i { width: 1.6rem; border-top: 2px solid #cdb88d }
.legend .across { border-color: #7785c4 }
.legend svg { width: 2.1rem; height: 0.9rem }
.holding b { padding: 0 0.3rem; border: 1px solid #a86c08; border-radius: 1rem; background: #fffaf0; color: var(--ink); line-height: 1.3 }

.pair {
  display: flex;
  align-items: center;
  justify-content: space-between;
  gap: 0.6rem;
  min-height: 4.4rem;
  padding: 0.4rem 0.9rem;
  border-top: 1px solid var(--rule);
}
.verdict { margin-top: 0.2rem }

.stepper { display: flex; flex: none; align-items: center; gap: 0.4rem; white-space: nowrap }

@media (min-width: 1000px) {
  .frame { flex: 1; height: auto }
}
