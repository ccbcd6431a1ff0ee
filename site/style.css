/* The page is the bar, the table, the card and two dialogs, over a canvas that fills the window. Each
   has a section here, with the rules for every window and then its layouts. A query inside another
   only adjusts the layout that it's in. */

@import "stet/look";
@palette { color: #2a6fb0; gray: warm }

:root { --radius: 10px; --font-heading: Georgia, "Iowan Old Style", serif; }
@media (height <= 500px) { :root { --font-size: 12px; } }

html, body { margin: 0; height: 100%; overflow: hidden; }
main { position: fixed; inset: 0; display: flex; flex-direction: column; }

canvas { position: fixed; inset: 0; width: 100%; height: 100%; touch-action: none; }
canvas.can-grab { cursor: grab; }
canvas.is-pressed { cursor: grabbing; }
.no-gpu { position: fixed; margin: 1rem; }

.pane {
  border-radius: 14px;
  background: #fffaf0ec;
  box-shadow: 0 2px 10px #10305030;
  font-variant-numeric: tabular-nums;
}

.grans { color: #6a2f9e; }
.star { display: inline-flex; color: #8a8172; }
.star svg { width: 1.2em; height: 1.2em; }
.star.is-earned svg { color: #a86a00; fill: #ffc61a; }

/* ## Where the garden is

   This follows `view_for` in picture/scene.stet. The garden is as large as will fit, and centered from
   side to side. Of any height that's left over, 0.58 goes above it. */

main {
  /* These are in the garden's units, as in rules/garden.stet. The high line is at 15, and its pegs
     stand 2.5 above that. The lines start at 16, and `Cloth.quad` lets a hem swing 6.5 past that. */
  --garden-width: 128;
  --garden-height: 80;
  --top-of-pegs: calc(15 - 2.5);
  --furthest-hem: calc(16 - 6.5);

  --unit: min(100vw / var(--garden-width), 100vh / var(--garden-height));
  --spare-width: calc(100vw - var(--garden-width) * var(--unit));
  --spare-height: calc(100vh - var(--garden-height) * var(--unit));
  --above-garden: calc(0.58 * var(--spare-height));
  --below-garden: calc(var(--spare-height) - var(--above-garden));

  /* No washing reaches the sky, or the verge at each side, so the bar keeps to those. The 0.1px allows
     for rounding. */
  --sky: calc(var(--above-garden) + var(--top-of-pegs) * var(--unit));
  --verge: calc(var(--spare-width) / 2 + var(--furthest-hem) * var(--unit) - 0.1px);
}

/* ## The bar: the clock, the red button, the other buttons, the list and Undo

   A window gets one of two layouts:
   - One row, if it's wider than it's tall, and at least 480px wide.
   - Stacked, if it's anything else.

   Type and buttons are as large as the browser would have them, within the limits that each layout
   sets. No row is deeper than --row, and --widest-type and --widest-button keep it within the window.
   --rim is the margin around the row of buttons. */

.top-bar {
  --inset: 10px;
  --button: min(var(--control-height), var(--row) - 2 * var(--rim), var(--widest-button));
  position: relative;
  margin-inline: var(--inset);
  display: flex;
  justify-content: space-between;
  font-size: min(1em, max(12px, var(--row) / 2.8), var(--widest-type));
  pointer-events: none;
}

.clock { position: relative; display: flex; align-items: center; padding-bottom: 3px; overflow: hidden; }
.clock h1 { margin: 0; }
.clock b { min-width: 5ch; }
.clock span { display: flex; align-items: center; gap: 5px; white-space: nowrap; }
.clock progress { position: absolute; inset: auto 0 0; width: 100%; height: 4px; border-radius: 0; }
.is-urgent .rain { color: #b3261e; font-weight: 600; }

.top-bar .rush { height: auto; min-height: 0; border-radius: 14px; background: #c2261c; color: white; font-size: inherit; line-height: 1.05; pointer-events: auto; }

.tools { display: flex; align-items: center; padding: var(--rim); pointer-events: auto; }
.tools button { height: var(--button); min-height: 0; font-size: inherit; }
.tools .icon { width: var(--button); min-width: 0; }
.tools svg { max-width: calc(0.6 * var(--button)); }
.tools [aria-pressed="true"] { background: var(--primary); color: var(--primary-foreground); }
.week-button span { display: none; }

.wanted {
  display: flex;
  margin: 0;
  padding: 0;
  overflow: hidden;
  border-radius: 10px;
  list-style: none;
  line-height: 1.15;
  pointer-events: auto;
}

.wanted li { display: flex; flex: auto; margin: 0; }
.wanted li + li { box-shadow: -1px 0 #10305020; }

.wanted .entry, .wanted .target {
  display: flex;
  flex: auto;
  flex-wrap: wrap;
  place-content: center;
  align-items: center;
  gap: 0 0.4em;
  border-radius: 0;
  font: inherit;
  text-align: center;
  outline-offset: -2px;
}

.entry b { display: flex; align-items: center; gap: 0.2em; white-space: nowrap; }
.entry svg { width: 1em; height: 1em; }
.wanted .is-urgent { background: #c2261c; color: white; }
.wanted .is-ticked { background: #dff3c8; color: #1f4d0c; }
.wanted .is-missed { color: #6b6155; }
.is-missed span { text-decoration: line-through; }

/* Undo is a tab in the right verge, just below the bar, and takes no room from the table or the card. */
.undo {
  --width: min(var(--verge), 60px);
  position: relative;
  top: 6px;
  flex: none;
  flex-direction: column;
  gap: 2px;
  width: var(--width);
  height: 46px;
  min-height: 0;
  margin: 0 0 -46px auto;
  padding: 0;
  border: 0;
  border-radius: 10px 0 0 10px;
  background: #fffaf0ec;
  box-shadow: 0 2px 10px #10305030;
  font-size: clamp(10px, var(--width) / 3.6, 14px);
  outline-offset: -2px;
}

.undo:hover:enabled { background: white; }
.undo svg { width: 16px; height: 16px; }

/* One row, which is all that there's sky for. The list is a strip that hangs below it. */
@media (width >= 480px) and (orientation: landscape) {
  .top-bar { --rim: 4px; --row: max(44px, var(--sky) - 48px); --widest-type: max(14px, 1.5vw); --widest-button: max(32px, 3.5vw); gap: 6px; margin-top: 8px; }
  .clock { gap: 14px; min-height: 44px; padding-inline: 14px; }
  .clock h1 { font-size: 1.37em; }
  .clock b { font-size: 1.26em; }
  .tools { gap: 2px; }
  .wanted .entry, .wanted .target { padding: 2px 0.7em; }

  /* The sky is never less than 12.5 of the garden's 80 units, or 15.6vh. The strip's height is about
     what the row leaves of that. */
  .wanted {
    position: absolute;
    top: calc(100% + 3px);
    left: 50%;
    translate: -50%;
    width: max-content;
    max-width: calc(100vw - 2 * min(var(--verge), 60px) - 8px);
    min-height: clamp(22px, 15.8vh - 58px, 36px);
    font-size: clamp(12px, 2.1vh, 15px);
  }

  /* Wide: the week's button has its words. */
  @media (width >= 1000px) {
    .tools .week-button { width: auto; padding-inline: 8px; color: inherit; }
    .week-button span { display: inline; }
  }

  /* Narrow: the clock takes two lines, so that the red button still has a place in the row. Narrower
     still, that button loses its icon, and then the list's entries take two lines too. */
  @media (width <= 860px) {
    .top-bar { --inset: 6px; --widest-type: 2.3vw; --widest-button: 5.8vw; gap: 4px; }
    .clock { display: grid; flex: none; grid: auto auto / auto-flow; align-content: center; gap: 0 0.7em; padding: 1px 0.8em 3px; line-height: 1.15; }
    .clock h1, .clock b { font-size: 1.1em; }
    .top-bar .rush { flex: 0 1 auto; padding-inline: 0.5em; white-space: normal; }
    .tools { gap: 0; }

    @media (width < 600px) { .rush svg { display: none; } }
    @media (width <= 560px) { .wanted .entry, .wanted .target { flex-flow: column; padding-inline: 0.4em; } }
  }

  /* Short, at any width: the row is shallower. Past 4:3 there's no sky left for the strip, so the list
     goes down the left verge. */
  @media (height <= 500px) {
    .top-bar { --rim: 0px; }
    .clock { min-height: 34px; }

    @media (aspect-ratio > 4/3) {
      .top-bar { --row: calc(var(--sky) - 9px); }

      .wanted {
        --width: min(var(--verge), 110px);
        left: calc(-1 * var(--inset));
        translate: none;
        flex-direction: column;
        width: var(--width);
        border-radius: 0 10px 10px 0;
        font-size: min(var(--width) / 4.15, max(10px, var(--width) / 6.5), 13px);
      }

      .wanted li + li { box-shadow: 0 -1px #10305020; }
      .wanted .entry, .wanted .target { flex-flow: column; min-width: 0; padding: 4px 0; overflow-wrap: anywhere; }
      .entry b { flex-wrap: wrap; justify-content: center; white-space: normal; }
    }
  }
}

/* Stacked: three rows, for the clock, the buttons and the list, as deep as the sky allows. */
@media (width < 480px), (orientation: portrait) {
  .top-bar { --rim: 0px; --row: max(26px, (var(--sky) - 12px) / 3); --widest-type: 3.4vw; --widest-button: 11.5vw; flex-wrap: wrap; gap: 3px; margin-top: 4px; }
  .clock { justify-content: space-between; gap: 8px; width: 100%; min-height: min(var(--row), 34px); padding-inline: 10px; font-size: min(1rem, 3.3vw, var(--row) / 2); }
  .clock h1, .clock b { font-size: 1.2em; }
  .top-bar .rush { flex: 1 1 0; max-width: max-content; padding-inline: 0.5em; white-space: normal; }
  .tools { margin-left: auto; }
  .wanted { width: 100%; min-height: min(var(--row), 40px); font-size: clamp(10px, min(3.4vw, var(--row) / 2.7), 15px); }
  .wanted .entry, .wanted .target { flex-flow: column; padding: 1px 0.4em; }

  /* Tall: there's sky for a fourth row, and the red button hangs there, so that no other button moves.
     Where there's room, the week's button has its words, and Undo is wider than the verge. */
  @media (height >= 620px), (height >= 520px) and (aspect-ratio <= 3/4) {
    .top-bar { --rim: 4px; --row: calc((var(--sky) - 70px) / 3); --widest-type: 3.9vw; --widest-button: 9.6vw; flex-flow: column; align-items: center; gap: 6px; margin-top: 8px; }
    .clock { width: auto; min-height: 44px; }
    .top-bar .rush { position: absolute; top: calc(100% + 6px); height: min(2.7em, var(--row)); padding-inline: 0.8em; }
    .tools { gap: 2px; margin-left: 0; }
    .wanted { width: min(100%, 38rem); }

    @media (width >= 360px), (height >= 620px) {
      .tools .week-button { width: auto; padding-inline: 8px; color: inherit; }
      .week-button span { display: inline; }
    }

    @media (height >= 550px) and (aspect-ratio <= 3/4) { .undo { --width: 60px; } }
  }
}

/* ## The table

   It has all the room between the bar and the card, in any window. Its rows share that out, and if it
   isn't enough for every garment and label, it scrolls. */

.verdicts {
  position: relative;
  display: flex;
  flex: 1 1 0;
  flex-wrap: wrap;
  justify-content: center;
  min-height: 0;
  margin: 1vmin;
  padding: 1.2vmin;
  list-style: none;
  font-size: clamp(10px, 6px + 1.1vmin, 20px);
  line-height: 1.15;
  overflow: hidden auto;
  scrollbar-color: auto;
  scrollbar-width: auto;
}

/* A scroll bar that's styled stays in view on a phone. */
.verdicts::-webkit-scrollbar { width: 8px; }
.verdicts::-webkit-scrollbar-thumb { border-radius: 4px; background: #fffaf0; }

.verdicts li { container-type: inline-size; display: flex; flex-direction: column; min-width: 5em; margin: 0; padding: 1px; }
.verdicts .place { flex: 1; min-height: 32px; }

/* Room is kept for a label before it comes. */
.verdicts .below { min-height: 2.6em; }
@container (width < 9.5em) { .verdicts .below { min-height: 3.75em; } }

.verdict {
  max-width: 13em;
  margin: 0 auto;
  padding: 0.15em 1px;
  border-radius: 0.5em;
  background: #dff3c8;
  color: #1f4d0c;
  text-align: center;
}

.verdict b { display: block; }
.verdict.is-wet { background: #c2261c; color: white; }

/* ## The card on the lawn

   A window gets one of three layouts:
   - Small, if it's at most 500px tall, or wider than it's tall but under 620px wide.
   - Across the lawn, if it's any other upright window.
   - Between the baskets, if it's anything else.

   The card is measured in --rem, which follows the browser's font size past 16px only as far as
   --room, the size that its layout has room for. At its wordiest, it's --depth times --rem deep. */

.lawn-card {
  --rem: min(1rem, max(16px, var(--room)));
  --depth: 10;
  --button: calc(1.625 * var(--rem));
  --full-width: min(100vw - 20px, 38 * var(--rem));
  position: relative;
  display: grid;
  gap: 6px;
  margin: auto auto 8px;
  padding: 8px 14px;
  font-size: calc(0.875 * var(--rem));
}

.lawn-card button { height: var(--button); min-height: 0; font-size: calc(0.814 * var(--rem)); }

.hint { margin: 0; text-align: center; line-height: 1.35; }
.hint b { display: block; }

/* A heading with buttons beside it, for the chosen garment or for the score. */
.card-row { display: flex; align-items: center; gap: 6px; }
.card-row > div { flex: 1; }
.card-row h2 { margin: 0; font-size: calc(1.05 * var(--rem)); line-height: 1.25; }

.garment-card ul { display: flex; flex-wrap: wrap; gap: 0 10px; margin: 0; padding: 0; list-style: none; font-size: calc(0.8 * var(--rem)); color: #1f4f94; }
.garment-card li { margin: 0; }
.garment-card .is-dry { color: #2d6a12; }
.garment-card .done { display: flex; align-items: center; gap: 4px; margin: 0; color: #2d6a12; font-weight: 600; }

.ledger .bar { display: flex; height: 7px; border-radius: 4px; overflow: hidden; }
.ledger ul { display: flex; flex-wrap: wrap; justify-content: space-between; gap: 0 10px; margin: 3px 0 0; padding: 0; list-style: none; font-size: calc(0.78 * var(--rem)); }
.ledger li { margin: 0; }
.ledger li i { display: inline-block; width: 8px; height: 8px; margin-right: 4px; border-radius: 50%; }
.ledger .rained { margin: 0; font-size: calc(0.78 * var(--rem)); text-align: center; }
.ledger .cloth { background: #1f4f94; }
.ledger .air { background: #58b9ee; }
.ledger .ground { background: #5c9a32; }
.ledger .away { background: #d3c9b6; }

.stars { font-size: calc(0.85 * var(--rem)); line-height: 1.25; }
.stars p { display: flex; justify-content: space-between; gap: 0.8em; margin: 0; white-space: nowrap; }
.stars ul { margin: 0; padding: 0; list-style: none; }
.stars li { display: flex; align-items: center; gap: 0.35em; margin: 0; }
.new-best { padding-inline: 0.5em; border-radius: 0.5em; background: #ffc61a; }

/* A touch screen starts from larger type and buttons, in any layout. */
@media (pointer: coarse) {
  .lawn-card { --depth: 14; --button: calc(2.25 * var(--rem)); font-size: var(--rem); }
  .lawn-card button { font-size: 0.875em; }
}

/* Between the baskets, which picture/baskets.stet puts 62 units apart. */
@media (height > 500px) and (width >= 620px) and (orientation: landscape) {
  .lawn-card { --room: calc(1.8 * var(--unit)); width: min(57.6 * var(--unit), 38 * var(--rem)); }
}

/* Across the lawn that an upright window has below the garden. */
@media (height > 500px) and (orientation: portrait) {
  .lawn-card { --room: min(4.8vw, var(--below-garden) / var(--depth)); width: var(--full-width); }
  .ledger ul, .ledger .rained { font-size: min(0.78 * var(--rem), 2.8vw); }
}

/* Small, so that it all still fits below the washing. Its width is about 60 of the baskets' 62 units. */
@media (height <= 500px), (width < 620px) and (orientation: landscape) {
  .lawn-card { --room: 0px; --small: min(10px, 2.8vh); margin-bottom: 3px; gap: 2px; width: min(47vw, 75vh); padding: 3px 6px; font-size: 12px; }
  .hint { font-size: clamp(10px, 3vh, 12px); line-height: 1.15; }
  .card-row { display: grid; grid-template-columns: 1fr auto auto; gap: 0 4px; }
  .card-row > div { display: contents; }
  .card-row h2 { font-size: 13px; line-height: 1.05; }
  .garment-card ul { grid-area: 2 / 1 / 3 / 4; gap: 0 6px; font-size: var(--small); line-height: 1.1; }
  .card-row button { height: min(var(--button), 8.2vh); padding-inline: 6px; font-size: var(--small); }
  .ledger .bar { height: 4px; }
  .ledger ul, .ledger .rained { gap: 0 2px; margin-top: 1px; font-size: var(--small); line-height: 1.1; }
  .ledger li i { width: 4px; height: 7px; margin-right: 2px; border-radius: 2px; }
  .stars { font-size: 11px; }

  /* The narrowest only just has room for the longest name beside its buttons. */
  @media (width <= 430px) {
    .card-row h2 { font-size: 12px; }
    .card-row button { padding-inline: 4px; }
    .card-row button svg { display: none; }
  }
}

/* At the inspection the baskets have gone, so the card is wider in every layout, which leaves the table
   more height. Where the bar is one row, the stars go beside the score. */
.verdicts + .lawn-card { width: var(--full-width); }

@media (width >= 480px) and (orientation: landscape) {
  .verdicts + .lawn-card { grid-template-columns: auto 1fr; align-items: center; column-gap: 2vw; width: min(100vw - 20px, 820px); }
  .stars { grid-row: span 2; min-width: 17em; font-size: clamp(10px, min(3.2vh, 1.8vw), 15px); }
}

/* ## The dialogs: the help, and the week's board */

.help { width: min(38rem, 100vw - 20px); max-width: none; }
.help h2 { outline: none; }
.help dl.shortcuts { display: block; columns: 15rem; column-gap: 2rem; }

.week { width: min(42rem, 100vw - 20px); max-width: none; padding: clamp(10px, 3.5vmin, 24px); }
.week > * { margin-block: 0; }
.week .muted { margin-top: 8px; }
.week th, .week td { height: auto; min-width: 0; padding: clamp(4px, 1.4vh, 10px) min(1vw, 10px); vertical-align: middle; white-space: normal; }
.week .row-link { color: var(--primary); font-weight: 600; text-decoration: underline; }
.week header { display: flex; align-items: center; gap: 12px; }
.week h2 { margin: 0; outline: none; white-space: nowrap; }
.week .total { display: flex; flex: 1; align-items: center; gap: 4px; margin: 0; font-weight: 600; white-space: nowrap; }
.week .best { display: inline-flex; vertical-align: middle; }
