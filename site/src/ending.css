.hand-in {
  display: flex;
  align-items: center;
  justify-content: space-between;
  gap: 0.6rem;
  padding: 0.6rem 0.9rem;
  border-top: 1px solid var(--rule);
}
.hand-in p { margin: 0; line-height: 1.3 }
.hand-in button { flex: none }

.reckoning { width: min(34rem, 100vw - 1rem); max-width: none }
h2 { margin: 0.3rem 0 0; outline: 0; font-size: 1.6rem; text-align: center }
.bill { margin: 0.4rem 0 0; text-align: center; text-wrap: balance }

.gossip { margin: 0.9rem 0 0; padding: 0.6rem 0.9rem; border-radius: 8px; background: var(--paper); list-style: none }
.gossip li { margin: 0.2rem 0 }

.award { display: flex; align-items: center; justify-content: center; gap: 0.6rem; margin: 0.7rem 0 0; padding: 0.5rem 0.9rem; border-radius: 8px; background: var(--selected); line-height: 1.3 }
.award :global(.quill) { flex: none; animation: pop 0.4s 0.6s ease-out backwards }
.award :global(.quill svg) { width: 2rem; height: 2rem }
