.keeper {
  display: flex;
  flex-wrap: wrap;
  align-items: center;
  justify-content: space-between;
  gap: 0 0.5rem;
  min-height: 2.8rem;
  padding: 0.25rem 0.9rem;
  border-top: 1px solid var(--rule);
}
label { margin: 0 }
small { color: var(--faded); font-size: 0.9rem }
.ghost { margin-left: -0.6rem; color: var(--faded) }
