.help-button { color: var(--candle) }
.help-button:hover { background: #f6d58e2e }

.help { width: min(38rem, 100vw - 1rem); max-width: none }
h2 { margin: 0; outline: 0; font-size: 1.4rem }
h3 { margin: 0.8rem 0 0 }
p, ol { margin: 0.6rem 0 }
