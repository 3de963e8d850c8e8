.notebook { display: flex; flex-direction: column; grid-area: notebook }

header {
  display: flex;
  flex-wrap: wrap;
  align-items: center;
  gap: 0 1rem;
  padding: 0.2rem 0.9rem 0;
  border-bottom: 1px solid var(--rule);
}
header :global([role="tablist"]) { margin: 0; border: 0; box-shadow: none }
h2 { margin: 0; font-size: 1.15rem }
.progress { margin: 0 0 0 auto; color: var(--faded); font-size: 0.9rem }

.sheet { flex: 1; min-height: 0; margin: 0; padding: 0.6rem 0.9rem; overflow-y: auto }

/* In a low window, many “No more for…” buttons would leave no room for the pages. */
.notebook:has(:global(.finishing)) { overflow-y: auto }
:global(.finishing) ~ .sheet { min-height: 8rem }

.blank { max-width: 38rem; margin: auto; color: var(--faded); font-size: 1.1rem; font-style: italic; text-align: center }
.blank p { margin: 0.7rem 0 }

.findings { display: grid; gap: 0.6rem 1.2rem; grid-template-columns: repeat(auto-fit, minmax(min(18rem, 100%), 1fr)) }

h3 { margin: 0 0 0.3rem; color: var(--faded); font-size: 0.78rem; letter-spacing: 0.1em; text-transform: uppercase }
ul { margin: 0; padding: 0; list-style: none }
li { margin: 0 -0.4rem 2px; padding: 0.25rem 0.4rem; border-radius: 5px; font-size: 0.85rem; transition: background 0.6s }
li.new { background: var(--selected) }
.claim { margin: 0; font-size: 1rem; line-height: 1.5 }
small { margin-right: 0.2rem; color: var(--faded); font-size: 0.85rem }

.more { margin-top: 0.3rem }

@media (max-width: 620px) {
  .debts { order: -1 }
  .progress { order: -1 }
  h2 { order: -2; padding-top: 0.4rem }
  header :global([role="tablist"]) { width: 100% }
}
