.counter {
  display: flex;
  flex-wrap: wrap;
  align-items: center;
  gap: 0.5rem 1rem;
  padding: 0.6rem 0.9rem;
}

.counter p { flex: 1 1 14rem; display: grid; align-items: center; min-height: 2.6em; margin: 0; line-height: 1.3 }

.buttons { display: flex; gap: 0.4rem; margin-left: auto }

.counsel { display: flex; align-items: center; gap: 0.7rem; padding: 0.45rem 0.9rem; background: var(--selected) }
.counsel p { margin: 0; font-size: 1.05rem; font-style: italic; line-height: 1.3 }
.counsel :global(svg) { flex: none; width: 2.9rem; border-radius: 50%; background: #fdf7e8 }
