.web { position: relative; width: min(100cqw, 100cqh); aspect-ratio: 1; margin: auto; user-select: none }
.web > svg { display: block; width: 100%; height: 100% }

path { fill: none; stroke-linecap: round; stroke-linejoin: round }

.target { stroke: #0000; stroke-width: calc(2.7px * var(--sticks, 1) + 1px); cursor: pointer }
.selection { stroke: #f0cf7c; stroke-width: 8; opacity: 0.55 }
.loose { stroke: var(--pencil); stroke-width: 1.1; pointer-events: none }

.line { stroke: #cdb88d; stroke-width: 0.28; pointer-events: none; transition: stroke 0.3s }
.across .line { stroke: #7785c4; stroke-width: 0.32 }
.thread:hover .line, .offered .line { stroke: var(--ink); stroke-width: 0.45 }

.stroke { pointer-events: none; animation: appear 0.35s ease-out }
.seals { position: absolute; inset: 0; pointer-events: none }
.seals circle { pointer-events: auto; cursor: pointer }
.seal { animation: pop 0.4s ease-out }
.seal path { stroke: #fff6e0; stroke-width: 0.5 }

.proved .edge { stroke: #5c3a1b; stroke-width: 2.1 }
.proved .face { stroke: #dfae62; stroke-width: 1.5 }
.proved .notches { stroke: #7d5226; stroke-width: 0.8; stroke-dasharray: 0.35 1.1 0.35 1.1 0.35 5; stroke-linecap: butt }
.tick circle { fill: #2f6b3c; stroke: #1f4a29; stroke-width: 0.3 }

/* The dots lie on a ribbon with an edge, so that one stick passes over another where they cross. */
.waiting .edge { stroke: #c98a1b; stroke-width: 2.1 }
.waiting .ribbon { stroke: #fdf3d6; stroke-width: 1.7 }
.waiting .face { stroke: #c98a1b; stroke-width: 1.05; stroke-dasharray: 0 2.4; animation: march 1.2s linear 4 }
.plus circle { fill: #a86c08 }

.guessed .face { stroke: var(--pencil); stroke-width: 1.1 }

.ruled_out .face { stroke: #c22f2f; stroke-width: 1; stroke-dasharray: 2 2 }
.cross circle { fill: #c22f2f }

.seat {
  position: absolute;
  width: 12.5%;
  height: 12.5%;
  padding: 0;
  border: 3px solid;
  border-radius: 50%;
  background: #f8dba4;
  translate: -50% -50%;
  touch-action: none;
  cursor: crosshair;
  opacity: 1;
  transition: background 0.3s, box-shadow 0.15s, scale 0.15s;
}
.seat:disabled { cursor: default }
.seat.outside { background: #2b3566 }
.seat:enabled:hover { scale: 1.06 }
.seat[aria-pressed="true"] { box-shadow: 0 0 0 3px var(--paper), 0 0 0 6px var(--pencil) }
.seat :global(svg) { display: block; width: 100%; height: 100%; border-radius: 50% }

/* `labels` in seals.stet follows the size and place of this, and of `.remainder`. */
.seat span {
  position: absolute;
  top: calc(100% + 3px);
  left: 50%;
  translate: -50%;
  padding: 0 0.25rem;
  border-radius: 0.4rem;
  background: #f7edd6d9;
  color: var(--ink);
  font-size: 0.85rem;
  font-weight: 700;
  line-height: 1.2;
}
.seat.high span { top: auto; bottom: calc(100% + 3px) }

@keyframes appear { from { opacity: 0 } }
@keyframes march { to { stroke-dashoffset: -2.4 } }

.remainder {
  position: absolute;
  top: -0.3rem;
  left: 68%;
  padding: 0 0.3rem;
  border: 1px solid #a86c08;
  border-radius: 1rem;
  background: #fffaf0;
  color: var(--ink);
  font-size: 0.78rem;
  line-height: 1.3;
  animation: pop 0.3s ease-out;
}
.high .remainder { top: auto; bottom: -0.3rem }
.remainder.done { border-color: #2f6b3c; background: #dcebd2 }
.remainder.over { border-color: #c22f2f; background: #c22f2f; color: #fff }

/* Forced colors change the background, but leave alone a picture's lines and a pressed button. */
@media (forced-colors: active) {
  .guessed .face, .loose, .thread:hover .line, .offered .line { stroke: CanvasText }
  .selection { stroke: Highlight; opacity: 0.2 }
  .seat > * { forced-color-adjust: auto }
}
