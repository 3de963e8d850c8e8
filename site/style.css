@import "stet/look";

@palette { color: #96301f; gray: warm }

:root {
  --font-sans: "Iowan Old Style", "Palatino Linotype", Palatino, Charter, Georgia, "Liberation Serif", serif;
  --font-heading: var(--font-sans);
  --font-size: 16px;
  --radius: 8px;

  --night: #1c1512;
  --candle: #f6d58e;
  --paper: #f7edd6;
  --paper-shade: #ecdfc0;
  --rule: #d6c39b;
  --ink: #33241a;
  --faded: #6d5a44;
  --wax: #96301f;
  --pencil: #45413f;

  font-variant-numeric: lining-nums;
}

/* The panels are parchment whatever the device prefers, so these go on the page's light element. */
.light {
  --background: var(--paper);
  --card: #fdf7e8;
  --popover: #fdf7e8;
  --muted: var(--paper-shade);
  --secondary: #eadbb6;
  --accent: #e3d1a6;
  --selected: #f3dfae;
  --primary-text: #84271a;
  --destructive: #9e1b1b;
  --success: #24592f;
  --warning: #6e4500;
  --input: #7d6a4f;
  --border: var(--rule);
  --foreground: var(--ink);
  --muted-foreground: var(--faded);
}

body { background: radial-gradient(90rem 50rem at 30% 0, #3a281c, var(--night)) var(--night) }

.page { display: grid; grid-template-rows: auto minmax(0, 1fr); max-width: 92rem; margin: auto; padding: 0 1rem 1rem; background: none }

.masthead { display: flex; flex-wrap: wrap; align-items: center; gap: 0.3rem 1rem; padding: 0.55rem 0.1rem; color: var(--candle) }
.masthead h1 { margin: 0; font-size: 1.55rem; letter-spacing: 0.01em }
.purse { display: flex; align-items: baseline; gap: 1rem; margin: 0 0 0 auto; color: #cdb791 }
.purse b { color: var(--candle); font-size: 1.15rem }
.purse b::before {
  content: "";
  display: inline-block;
  width: 0.8em;
  height: 0.8em;
  margin-right: 0.35em;
  border-radius: 50%;
  background: #d9a441;
  box-shadow: inset 0 0 0 2px #f6d58e, inset 0 0 0 3px #a9761c;
}

.table { display: grid; gap: 0.8rem; grid-template: "stage" "board" "notebook" / minmax(0, 1fr) }
.stage { grid-area: stage }

.panel { overflow: hidden; border-radius: 10px; background: var(--paper); box-shadow: 0 4px 10px #0007 }

/* On a large screen everything is in view at once, and only the notebook scrolls. */
@media (min-width: 1000px) {
  .page { height: 100dvh; min-height: 44rem; max-height: 66rem }
  .table { grid-template: "stage board" auto "notebook board" minmax(0, 1fr) / minmax(0, 58fr) minmax(0, 42fr) }

  /* Nothing can be scrolled out from under a notice here, so it keeps away from “Hand it in”. */
  .toasts { --toasts-inset: auto auto 1.5rem 1.5rem }
}

@media (max-width: 620px) {
  .page { padding: 0 0.4rem 0.6rem }
}

@media (max-width: 880px) {
  .masthead { display: grid; grid-template-columns: auto 1fr auto; gap: 0.2rem 0.5rem }
  .masthead h1 { grid-column: 1 / 3; font-size: 1.35rem }
  .masthead > :last-child { grid-area: 1 / 3 }
  .purse { display: grid; grid-column: 2 / 4; gap: 0; font-size: 0.85rem; line-height: 1.15; text-align: right }
}

@keyframes pop { from { opacity: 0; scale: 0.4 } }

@media (prefers-reduced-motion: reduce) {
  *, ::before, ::after { animation: none !important; transition: none !important }
}
