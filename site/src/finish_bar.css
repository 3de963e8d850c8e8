.finishing { padding: 0.45rem 0.9rem; outline: 0; border-bottom: 1px solid var(--rule) }
p { margin: 0.4rem 0 0; line-height: 1.3 }
.outcome { scroll-margin-bottom: 0.45rem }
.refusal { color: var(--destructive) }

.offers { display: grid; gap: 0.4rem; grid-template-columns: repeat(auto-fill, minmax(9.6rem, 1fr)) }
.offers > * { display: grid; place-content: center; min-height: 2.75rem; padding: 0 0.3rem; line-height: 1.1; white-space: normal }
button { border: 1px solid #2f6b3c; background: #dcebd2; touch-action: manipulation }
@media (hover: hover) {
  button:hover { background: #c9e0bb }
}
.done { color: var(--faded); font-style: italic }

/* Here the clerk's bar is in view, and says the same. */
@media (min-width: 1000px) {
  .news { display: none }
}
