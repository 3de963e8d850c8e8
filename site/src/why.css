.why-dialog { width: min(38rem, 100vw - 1rem); max-width: none }
.why { display: inline; min-height: 0; margin-left: 0.15em; padding: 0; font-size: inherit }

h2 { margin: 0; outline: 0; font-size: 1.3rem; line-height: 1.5 }
h3 { margin: 0.9rem 0 0.4rem; color: var(--faded); font-size: 0.78rem; letter-spacing: 0.1em; text-transform: uppercase }
ul { margin: 0; padding: 0; list-style: none }

.sum { margin-top: 0.5rem }
.sum li {
  display: grid;
  grid-template-columns: minmax(1.5rem, auto) 3.6rem minmax(0, 1fr) auto;
  align-items: center;
  gap: 0.7rem;
  margin: 0;
  padding: 0.15rem 0;
}
.sum p { margin: 0; line-height: 1.45 }
.sum b, .times { font-size: 1.25rem; text-align: center }
.sum .cleared { padding: 0.4rem 0 }
.cleared p { grid-column: 2 / 4 }
.sum .total { margin-top: 0.3rem; padding-top: 0.5rem; border-top: 3px double var(--faded) }

.diagram { width: 100%; stroke: #3c6c9c }
.diagram path { stroke-width: 3; opacity: 0.8 }
.diagram circle { stroke: var(--popover); stroke-width: 2 }
.less .diagram { stroke: #c22f2f }
.less b, .less .times { color: #b02626 }
.total .diagram { stroke: var(--ink) }
.total .diagram path { stroke-width: 5 }

.evidence { display: flex; flex-wrap: wrap; gap: 0.3rem }
.evidence li { margin: 0; padding: 0.2rem 0.5rem; border-radius: 6px; background: var(--paper-shade) }
.evidence b { margin-left: 0.2rem }
.evidence b::before { content: "→ "; color: var(--faded); font-weight: 400 }

@media (forced-colors: active) {
  .total .diagram { stroke: CanvasText }
}
