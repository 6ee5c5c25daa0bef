@import "stet/look";

@palette { color: #1f6f8b; gray: warm }

:root {
  --font-heading: "Iowan Old Style", "Palatino Linotype", Palatino, Georgia, serif;
  --radius: 10px;
  --paper: light-dark(#f6eee0, #1f1b17);
  --panel: light-dark(#fffaf1, #2b2621);
  --in-mud: #1f8fd6;
  --drained: #6b737b;
  --evaporated: #f0b94d;
}

body { background: var(--paper) }

/* The stage is as large as it can be while the whole page fits the window. */
main {
  display: grid;
  grid-template-columns: minmax(0, max(36rem, (100dvh - 8rem) * 1.5)) 19rem;
  gap: 0.75rem 1.25rem;
  place-content: center;
  align-items: start;
  min-height: 100dvh;
  padding: 0.75rem 1.25rem;
}

main > header {
  grid-column: 1 / -1;
  display: flex;
  align-items: center;
  justify-content: space-between;
  gap: 0.5rem;
}

h1 { margin: 0; font-size: clamp(1.2rem, 4.5vw, 1.9rem); font-style: italic; font-weight: 600 }

.toolbar { display: flex; flex: none }

.stage { position: relative }

.stage canvas {
  display: block;
  width: 100%;
  height: auto;
  border-radius: 14px;
  box-shadow: 0 6px 24px #3c2a1430;
  cursor: crosshair;
  touch-action: none;
  user-select: none;
  -webkit-user-select: none;
}

.stage canvas.over-ledge { cursor: pointer }

.hint {
  position: absolute;
  inset: auto 0 2%;
  width: fit-content;
  margin: 0 auto;
  padding: 0.25rem 1rem;
  border-radius: 2rem;
  background: #fffaf1e0;
  color: #3d2f20;
  font-size: 0.9rem;
  text-align: center;
  pointer-events: none;
}

.hint.first { background: #173f55; color: white; font-size: 1.05rem; font-weight: 600 }

.actions { display: grid; grid-template-columns: repeat(6, 1fr); gap: 0.5rem }
.actions .flip { grid-column: span 2 }
.actions .swallows { grid-column: span 4 }
.actions button { grid-column: span 3; min-height: 2.6rem; padding-inline: 0.4rem; background: var(--panel) }

.tools { display: grid; grid-auto-flow: column; grid-auto-columns: 1fr; gap: 0.35rem }
.tools button { flex-direction: column; gap: 0.15rem; height: auto; padding: 0.45rem 0; background: var(--panel); font-size: 0.85rem }

:is(.actions, .tools) button[aria-pressed=true] { background: var(--primary); color: var(--primary-foreground) }

.legend {
  position: absolute;
  top: 0.75rem;
  right: 0.75rem;
  display: grid;
  gap: 0.25rem;
  padding: 0.6rem 0.75rem;
  border-radius: 10px;
  background: #14121ec0;
  color: white;
  font-size: 0.85rem;
  font-variant-numeric: tabular-nums;
  pointer-events: none;
}

.legend small { color: #d5d2e0 }
.ramp { display: flex; border-radius: 1rem; overflow: hidden; color: #14121e; font-weight: 600 }
.ramp span { padding: 0 0.6rem }
.ramp :first-child { flex: 2; background: linear-gradient(to right, rgb(238 198 148), rgb(150 190 170)) }
.ramp :last-child { flex: 3; background: linear-gradient(to right, rgb(50 200 255), rgb(50 80 255)) }

aside { display: grid; gap: 0.75rem }

.sliders, .castle, .ledger {
  display: grid;
  margin: 0;
  padding: 0.8rem 1rem;
  border-radius: 14px;
  background: var(--panel);
  box-shadow: 0 1px 3px #3c2a1420;
}

.sliders { gap: 0.5rem }
.sliders label > span { display: flex; justify-content: space-between; align-items: baseline }
.sliders label > span > span { color: var(--muted-foreground); font-size: 0.85rem; font-weight: 400 }
.sliders input { width: 100%; margin: 0 }

/* There's always room for two lines, so that the slider below doesn't jump. */
.sliders small { min-height: 2lh }

dd { margin: 0; font-variant-numeric: tabular-nums }

.castle { grid-template-columns: 1.4fr 0.9fr 1fr 1.1fr; gap: 0.25rem }
.castle dt { color: var(--muted-foreground); font-size: 0.8rem }
.castle dd { font-size: 1.1rem; font-weight: 600; white-space: nowrap }

.ledger { gap: 0.5rem }
.ledger h2 { margin: 0; font: inherit; font-weight: 700 }
.ledger dl { display: grid; gap: 0.15rem; margin: 0; font-size: 0.9rem }
.ledger dl div { display: flex; justify-content: space-between }
.ledger dt { color: inherit }
.ledger .total { margin-top: 0.2rem; padding-top: 0.3rem; border-top: 1px solid var(--border); font-weight: 600 }

.ledger div:not(.total) > dt::before {
  content: "";
  display: inline-block;
  width: 0.65em;
  height: 0.65em;
  margin-right: 0.5em;
  border-radius: 50%;
  background: var(--share);
}

.shares { display: flex; height: 0.7rem; border-radius: 1rem; overflow: hidden; background: var(--muted) }
.shares span { background: var(--share) }
.in-mud { --share: var(--in-mud) }
.drained { --share: var(--drained) }
.evaporated { --share: var(--evaporated) }

.help { width: min(42rem, 100vw - 2rem) }
.help .shortcuts { display: grid; grid-template-columns: repeat(auto-fit, minmax(15rem, 1fr)); gap: 0 2rem }
.help header { display: flex; justify-content: space-between; align-items: center }
.help h3 { font-size: 1.05rem }

/* Upright, the tools come under the picture and its hint, which leave room for them. */
@media (max-width: 56rem) and (orientation: portrait), (max-width: 56rem) and (min-height: 32.01rem) {
  main {
    grid-template-columns: minmax(0, max(20rem, (100dvh - 12.5rem) * 1.5));
    align-content: start;
    padding: 0.5rem;
  }

  /* A hint always takes two lines, so that the controls below it stay still. */
  .hint, .hint.first {
    position: static;
    display: grid;
    align-items: center;
    width: auto;
    min-height: calc(2lh + 0.5rem);
    margin-top: 0.5rem;
    border-radius: 14px;
    font-size: 0.9rem;
  }
}

/* An upright phone has no room for the legend on the picture, so it comes under the hint. */
@media (max-width: 56rem) and (orientation: portrait) {
  main { grid-template-columns: minmax(0, max(20rem, (100dvh - 17.5rem) * 1.5)) }
  .legend { position: static; gap: 0.1rem; margin-top: 0.5rem; padding: 0.3rem 0.75rem; border-radius: 14px; background: #2a2736 }
}

/* Sideways, the picture has the whole height, and stays put while the controls scroll beside it. */
@media (orientation: landscape) and (max-height: 32rem) {
  main {
    grid-template: auto 1fr / min((100dvh - 1rem) * 1.5, 100% - 16.5rem) minmax(0, 22rem);
    gap: 0.5rem;
    padding: 0.5rem;
  }

  .stage { grid-area: 1 / 1 / span 2; position: sticky; top: 0.5rem }
  main > header, aside { grid-column: 2 }
  h1 { font-size: 0.95rem; line-height: 1.1 }
  .toolbar .wide-only, .legend small { display: none }
  .toolbar button { padding-inline: 0.5rem }
  .sliders, .castle, .ledger { padding-inline: 0.6rem }
  .sliders b, .actions button { font-size: 0.85rem }
  .tools button, .sliders label > span > span { font-size: 0.8rem }
  .hint, .hint.first { bottom: 1%; padding: 0.1rem 0.75rem; font-size: clamp(0.7rem, 1.6vw, 0.85rem); line-height: 1.1 }
  .legend { top: 0.4rem; right: 0.4rem; padding: 0.3rem 0.5rem; font-size: 0.75rem }
}
