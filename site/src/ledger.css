.ledger { max-height: max(100%, 12rem) }
.fits { color: var(--success) }
.misfit { color: var(--destructive) }

@media (max-width: 999px) {
  .ledger { max-height: 24rem }
}

.ledger :global(:is(th, td)) { padding-inline: 0.4rem }
