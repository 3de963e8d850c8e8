.rooms {
  --wall: 46%;
  position: relative;
  aspect-ratio: 800 / 330;
  overflow: hidden;
  isolation: isolate;
  user-select: none;
  background:
    linear-gradient(90deg, #0000 48.4%, #4a433d 0 48.7%, #6d655c 0 51.3%, #4a433d 0 51.6%, #0000 0),
    radial-gradient(45% 60% at 16% 48%, #ffc46a55, #0000),
    radial-gradient(30% 55% at 58% 48%, #ffd27a33, #0000),
    repeating-linear-gradient(#0000 0 21px, #0003 0 23px),
    linear-gradient(90deg, #85552d 50%, #414563 0);
}

.wall { position: absolute; inset: 0 0 auto; height: var(--wall); box-shadow: 0 4px 10px #0005 }

.sign {
  position: absolute;
  top: 4.5%;
  padding: 0.1rem 0.7rem;
  border-radius: 3px;
  background: #2a180dcc;
  color: var(--candle);
  font-size: 0.75rem;
  font-weight: 700;
  letter-spacing: 0.16em;
  text-transform: uppercase;
}
.sign.tavern { right: 58% }
.sign.porch { left: 64% }

.clerk { position: absolute; left: 50%; bottom: calc(99% - var(--wall)); width: 7.6%; translate: -50% }

.speech {
  position: absolute;
  top: 2.5%;
  left: 50%;
  min-width: 2.9rem;
  translate: -50%;
  border-radius: 0.8rem;
  background: #fffaf0;
  color: var(--ink);
  font-size: 1.75rem;
  font-weight: 700;
  line-height: 1.3;
  text-align: center;
  box-shadow: 0 2px 8px #0007;
  animation: pop 0.3s ease-out;
}
.speech::after {
  content: "";
  position: absolute;
  top: calc(100% - 1px);
  left: calc(50% - 7px);
  border: 7px solid #0000;
  border-top-color: #fffaf0;
}

.threshold {
  position: absolute;
  inset: calc(var(--wall) + 4%) 45.8% 3%;
  display: flex;
  flex-direction: column;
  justify-content: center;
  gap: 3px;
}

.stick {
  flex: 0 1 9px;
  border-radius: 3px;
  background:
    linear-gradient(60deg, #0000 47%, #4a2c14 0 53%, #0000 0),
    repeating-linear-gradient(90deg, #0000 0 7px, #a5763c 0 8.5px) top / 100% 50% no-repeat,
    #f2d9a2;
  box-shadow: 0 1px 2px #0009;
  rotate: -4deg;
  animation: pop 0.25s calc(var(--at) * 70ms) ease-out backwards;
}
.stick:nth-child(2n) { rotate: 3deg }

/* Each villager has the same spot in either room. They stand in a zigzag, so that ten can fit. */
.villager {
  --spot: calc(2.5% + 40.5% * (var(--place) + 0.75) / (var(--people) + 0.5));
  --width: min(9%, 76% / var(--people));
  --depth: var(--lane);
  position: absolute;
  left: var(--spot);
  bottom: calc(31% - 29% * var(--lane));
  display: grid;
  justify-content: center;
  justify-items: center;
  grid-template-columns: 100%;
  width: var(--width);
  margin: 0 0 calc(var(--pull-y) * -1px) calc(var(--pull-x) * 1px - var(--width) / 2);
  padding: 0;
  border: 0;
  background: none;
  transition: left 0.45s ease-in-out, margin 0.45s ease-in-out;
  cursor: pointer;
}
.villager[aria-pressed="true"] { left: calc(var(--spot) + 54.5%) }
.villager:focus-visible { outline: 2px solid var(--candle) }
.villager.carried { z-index: 9; transition: none; cursor: grabbing }

/* The buttons overlap. So each one's blank box lies under every figure and name, and takes only the
   presses that hit nobody. A z-index or a transform on a standing villager would undo that. */
.villager::before { content: ""; position: absolute; inset: 0; z-index: calc(1 + var(--depth)) }
.figure, .name { position: relative; z-index: calc(5 + var(--depth)) }
.figure { pointer-events: none }
.figure :global(svg *) { pointer-events: visiblePainted }

.figure { width: 100%; transform-origin: bottom; transition: scale 0.15s }
.figure :global(svg) { display: block; width: 100%; height: auto }
.villager:hover .figure { scale: 1.07 }
.villager[aria-pressed="true"] .figure { animation: walk-out 0.15s 3 }
.villager[aria-pressed="false"] .figure { animation: walk-in 0.15s 3 }

.name {
  margin-top: -2px;
  padding: 0 0.35rem;
  border-radius: 0.5rem;
  background: #1d120bb3;
  color: #fff6e0;
  font-size: 0.78rem;
  line-height: 1.3;
}

/* There are two, because an animation only starts again when its name changes. */
@keyframes walk-out { 50% { transform: translateY(-6%) rotate(3deg) } }
@keyframes walk-in { 50% { transform: translateY(-6%) rotate(-3deg) } }

@media (max-width: 620px) {
  .rooms { --wall: 112px; aspect-ratio: auto; height: calc(112px + var(--rows) * 80px) }
  .sign.tavern { right: auto; left: 3% }
  .sign.porch { left: auto; right: 3% }
  .clerk { width: 42px }
  .speech { top: 3px; font-size: 1.5rem }

  .villager {
    --spot: calc(1% + 43.5% * (var(--column) + 0.5) / var(--columns));
    --width: 42px;
    --depth: var(--row);
    bottom: calc(6px + (var(--rows) - 1 - var(--row)) * 81px);
  }
  .name { font-size: 0.7rem }
}
