@import "stet/look";
@palette { color: #2a6fb0; gray: warm }

:root { --radius: 10px; --font-heading: Georgia, "Iowan Old Style", serif; }
html, body { margin: 0; height: 100%; overflow: hidden; }
main { position: fixed; inset: 0; display: flex; flex-direction: column; }

/* The room at each side of the window that no hem is blown into, which is 9.5 of the garden's units. */
main { --verge: calc(50vw - 54.5 * min(100vw / 128, 100vh / 80) - 0.1px); }
canvas { position: fixed; inset: 0; width: 100%; height: 100%; touch-action: none; }
canvas.can-grab { cursor: grab; }
canvas.is-pressed { cursor: grabbing; }
.no-gpu { position: fixed; margin: 1rem; }

.pane {
  border-radius: 14px;
  background: #fffaf0ec;
  box-shadow: 0 2px 10px #10305030;
  font-variant-numeric: tabular-nums;
}

/* The bar along the top */

.top-bar {
  position: relative;
  margin: 8px 10px 0;
  display: flex;
  justify-content: space-between;
  gap: 6px;
  pointer-events: none;
}

.clock { position: relative; display: flex; align-items: center; gap: 14px; min-height: 44px; padding: 0 14px 3px; overflow: hidden; }
.clock h1 { margin: 0; font-size: 1.2rem; }
.clock b { min-width: 5ch; font-size: 1.1rem; }
.clock span { display: flex; align-items: center; gap: 5px; white-space: nowrap; }
.clock progress { position: absolute; inset: auto 0 0; width: 100%; height: 4px; border-radius: 0; }
.is-urgent .rain { color: #b3261e; font-weight: 600; }

.top-bar .rush { height: auto; border-radius: 14px; background: #c2261c; color: white; pointer-events: auto; }

.tools { display: flex; align-items: center; gap: 2px; padding: 4px; pointer-events: auto; }
.tools [aria-pressed="true"] { background: var(--primary); color: var(--primary-foreground); }

/* This button has its words wherever there's room for them. */
.week-button span { display: none; }
@media (min-width: 1000px), (min-width: 360px) and (max-aspect-ratio: 1) {
  .tools .week-button { width: auto; padding-inline: 8px; color: inherit; }
  .week-button span { display: inline; }
}

/* The list, which is a strip in the sky. The pegs of the high line are at least 15.8vh down. */

.wanted {
  position: absolute;
  top: calc(100% + 3px);
  left: 50%;
  translate: -50%;
  display: flex;
  width: max-content;
  min-height: clamp(22px, 15.8vh - 58px, 36px);
  margin: 0;
  padding: 0;
  overflow: hidden;
  border-radius: 10px;
  list-style: none;
  font-size: clamp(12px, 2.1vh, 15px);
  line-height: 1.15;
  pointer-events: auto;
}

.wanted li { display: flex; flex: auto; margin: 0; }
.wanted li + li { box-shadow: -1px 0 #10305020; }

.wanted .entry, .wanted .target {
  display: flex;
  flex: auto;
  flex-wrap: wrap;
  place-content: center;
  align-items: center;
  gap: 0 0.4em;
  padding: 2px 0.7em;
  border-radius: 0;
  font: inherit;
  text-align: center;
  outline-offset: -2px;
}

.entry b { display: flex; align-items: center; gap: 0.2em; white-space: nowrap; }
.entry svg { width: 1em; height: 1em; }
.wanted .is-urgent { background: #c2261c; color: white; }
.wanted .is-ticked { background: #dff3c8; color: #1f4d0c; }
.wanted .is-missed { color: #6b6155; }
.is-missed span { text-decoration: line-through; }
.grans { color: #6a2f9e; }

/* Undo is a tab on the right edge, beside the washing, and takes no room from the lawn's card. A
   tall window has sky for a wider one. */

.undo {
  --width: min(var(--verge), 60px);
  position: relative;
  top: 6px;
  flex: none;
  flex-direction: column;
  gap: 2px;
  width: var(--width);
  height: 46px;
  margin: 0 0 -46px auto;
  padding: 0;
  border: 0;
  border-radius: 10px 0 0 10px;
  background: #fffaf0ec;
  box-shadow: 0 2px 10px #10305030;
  font-size: clamp(10px, var(--width) / 3.6, 14px);
  outline-offset: -2px;
}

.undo:hover:enabled { background: white; }
.undo svg { width: 16px; height: 16px; }
@media (max-aspect-ratio: 3/4) and (min-height: 550px) { .undo { --width: 60px; } }

/* The card on the lawn, which fits between the baskets */

.lawn-card {
  position: relative;
  display: grid;
  gap: 6px;
  width: min(45vw, 72vh, 38rem);
  margin: auto auto 8px;
  padding: 8px 14px;
}

.hint { margin: 0; text-align: center; line-height: 1.35; }

.hint b { display: block; }

.garment-card { display: flex; align-items: center; gap: 6px; }
.garment-card > div { flex: 1; }
.garment-card h2 { margin: 0; font-size: 1.05rem; line-height: 1.25; }
.garment-card ul { display: flex; flex-wrap: wrap; gap: 0 10px; margin: 0; padding: 0; list-style: none; font-size: 0.8rem; color: #1f4f94; }
.garment-card li { margin: 0; }
.garment-card .is-dry { color: #2d6a12; }
.garment-card .done { display: flex; align-items: center; gap: 4px; margin: 0; color: #2d6a12; font-weight: 600; }

.ledger .bar { display: flex; height: 7px; border-radius: 4px; overflow: hidden; }
.ledger ul { display: flex; flex-wrap: wrap; justify-content: space-between; gap: 0 10px; margin: 3px 0 0; padding: 0; list-style: none; font-size: 0.78rem; }
.ledger li { margin: 0; }
.ledger li i { display: inline-block; width: 8px; height: 8px; margin-right: 4px; border-radius: 50%; }
.ledger .rained { margin: 0; font-size: 0.78rem; text-align: center; }
.ledger .cloth { background: #1f4f94; }
.ledger .air { background: #58b9ee; }
.ledger .ground { background: #5c9a32; }
.ledger .away { background: #d3c9b6; }

/* The table, which has all the room between the bar and the card */

.verdicts {
  position: relative;
  display: flex;
  flex: 1 1 0;
  flex-wrap: wrap;
  justify-content: center;
  min-height: 0;
  margin: 1vmin;
  padding: 1.2vmin;
  list-style: none;
  font-size: clamp(10px, 6px + 1.1vmin, 20px);
  line-height: 1.15;
  pointer-events: none;
}

.verdicts li { container-type: size; display: flex; flex-direction: column; margin: 0; padding: 1px; }
.verdicts .place { flex: 1; }

/* Room is kept for a label before it comes. One that needs more takes it from its own garment. */
.verdicts .below { min-height: 2.6em; }
@container (width < 9.5em) { .verdicts .below { min-height: 3.75em; } }

.verdict {
  max-width: 13em;
  margin: 0 auto;
  padding: 0.15em 1px;
  border-radius: 0.5em;
  background: #dff3c8;
  color: #1f4d0c;
  text-align: center;
}

.verdict b { display: block; }
.verdict.is-wet { background: #c2261c; color: white; }

/* The baskets have gone by now, and a wider card is a shorter one. */
.verdicts + .lawn-card { width: min(100vw - 20px, 38rem); }

.stars { font-size: 0.85rem; line-height: 1.25; }
.stars p { display: flex; justify-content: space-between; gap: 0.8em; margin: 0; white-space: nowrap; }
.stars ul { margin: 0; padding: 0; list-style: none; }
.stars li { display: flex; align-items: center; gap: 0.35em; margin: 0; }
.new-best { padding-inline: 0.5em; border-radius: 0.5em; background: #ffc61a; }
.star { display: inline-flex; color: #8a8172; }
.star svg { width: 1.2em; height: 1.2em; }
.star.is-earned svg { color: #a86a00; fill: #ffc61a; }

/* Where there's more width than height, the stars go beside the score, and leave the table its room. */
@media (min-width: 520px) and (orientation: landscape) {
  .verdicts + .lawn-card { grid-template-columns: auto 1fr; align-items: center; column-gap: 2vw; width: min(100vw - 20px, 820px); }
  .stars { grid-row: span 2; min-width: 17em; font-size: clamp(10px, min(3.2vh, 1.8vw), 15px); }
}

.help { width: min(38rem, 100vw - 20px); max-width: none; }
.help h2 { outline: none; }
.help dl.shortcuts { display: block; columns: 15rem; column-gap: 2rem; }

.week { width: min(42rem, 100vw - 20px); max-width: none; padding: clamp(10px, 3.5vmin, 24px); }
.week > * { margin-block: 0; }
.week .muted { margin-top: 8px; }
.week th, .week td { height: auto; min-width: 0; padding: clamp(4px, 1.4vh, 10px) min(1vw, 10px); vertical-align: middle; white-space: normal; }
.week .row-link { color: var(--primary); font-weight: 600; text-decoration: underline; }
.week header { display: flex; align-items: center; gap: 12px; }
.week h2 { margin: 0; outline: none; white-space: nowrap; }
.week .total { display: flex; flex: 1; align-items: center; gap: 4px; margin: 0; font-weight: 600; white-space: nowrap; }
.week .best { display: inline-flex; vertical-align: middle; }

/* Where the red button doesn't fit in the bar, it hangs below, so that no other button moves. */
@media (max-width: 860px), (max-aspect-ratio: 1) {
  .top-bar .rush { position: absolute; top: calc(100% + 6px); height: 38px; }
  .clock { gap: 8px; padding-inline: 10px; }
  .clock h1, .clock b { font-size: 1.2em; }
}

/* The list shares that row, and leaves room for the button. */
@media (max-width: 860px) and (orientation: landscape) {
  .top-bar .rush { right: 0; }
  .undo { top: 50px; }
  .wanted { left: calc(50% - 80px); max-width: calc(100% - 160px); }
}

@media (560px < width <= 860px) and (orientation: landscape) {
  .clock { font-size: min(1rem, (100vw - 320px) / 25); }
}

@media (max-width: 560px), (max-aspect-ratio: 1) {
  .top-bar { flex-direction: column; align-items: center; }
  .clock { font-size: min(1rem, 3.3vw); }
  .wanted .entry, .wanted .target { flex-flow: column; padding-inline: 0.4em; }
}

@media (max-aspect-ratio: 1) {
  .wanted { position: static; translate: none; width: min(100%, 38rem); min-height: 40px; font-size: min(15px, 3.4vw); }
  .ledger ul, .ledger .rained { font-size: min(0.78rem, 2.8vw); }
  .lawn-card { width: min(100vw - 20px, 38rem); }
}

@media (max-height: 500px) {
  :root { --font-size: 12px; }
  .clock { min-height: 34px; }
  .tools { padding: 0; }
}

/* A short window has no sky to spare, so the list goes down the left edge. */
@media (max-height: 500px) and (orientation: landscape) {
  .wanted {
    --width: clamp(40px, var(--verge), 110px);
    left: -10px;
    translate: none;
    flex-direction: column;
    width: var(--width);
    border-radius: 0 10px 10px 0;
    font-size: clamp(10px, var(--width) / 6.5, 13px);
  }

  .wanted li + li { box-shadow: 0 -1px #10305020; }
  .wanted .entry, .wanted .target { flex-flow: column; min-width: 0; padding: 4px 0; overflow-wrap: anywhere; }
  .entry b { flex-wrap: wrap; justify-content: center; white-space: normal; }
}

/* Where the lawn is small, so is the card's type, and it all still fits below the washing. */
@media (max-height: 500px), (max-width: 560px) and (orientation: landscape) {
  .lawn-card { --small: min(10px, 2.8vh); margin-bottom: 3px; gap: 2px; width: min(47vw, 75vh); padding: 3px 6px; }
  .hint { font-size: clamp(10px, 3vh, 12px); line-height: 1.15; }
  .garment-card { display: grid; grid-template-columns: 1fr auto auto; gap: 0 4px; }
  .garment-card > div { display: contents; }
  .garment-card h2 { font-size: 13px; line-height: 1.05; }
  .garment-card ul { grid-area: 2 / 1 / 3 / 4; gap: 0 6px; font-size: var(--small); line-height: 1.1; }
  .garment-card button { padding-inline: 6px; }
  .ledger .bar { height: 4px; }
  .ledger ul, .ledger .rained { gap: 0 2px; margin-top: 1px; font-size: var(--small); line-height: 1.1; }
  .ledger li i { width: 4px; height: 7px; margin-right: 2px; border-radius: 2px; }
}
