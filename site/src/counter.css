.counter {
  display: flex;
  flex-wrap: wrap;
  align-items: center;
  gap: 0.5rem 1rem;
  padding: 0.6rem 0.9rem;
}

p { flex: 1 1 14rem; display: grid; align-items: center; min-height: 2.6em; margin: 0; line-height: 1.3 }

.buttons { display: flex; gap: 0.4rem; margin-left: auto }
