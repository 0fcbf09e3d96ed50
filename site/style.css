@import "stet/look";
@palette { color: #38bdf8 }

:root {
  --font-size: 14px;
  --panel: #0d181b;
  --rule: #ffffff1a;
  --chalk: #d5e4e2;
  --clear: #7fdcff;
}

/* draw/dirt.stet has these three colors too. */
.coarse { --speck: #ffb830; --speck-size: 9px; }
.medium { --speck: #ff5252; --speck-size: 7px; }
.fine { --speck: #b583ff; --speck-size: 5px; }

/* Each line of the chart is wider than the one under it and has more gaps, so none hides another. */
.stand-a { --stand: #f4f0e0; --line-width: 1.5; --dashes: none; }
.stand-b { --stand: #5ecbff; --line-width: 2.5; --dashes: 6 10; }
.stand-c { --stand: #8ee59b; --line-width: 3.8; --dashes: 0 7; }

body { margin: 0; background: var(--panel); }

main {
  display: grid;
  grid-template: "top top" auto "stage side" minmax(0, 1fr) "cards side" auto / minmax(0, 1fr) auto;
  height: 100dvh;
  min-height: 34rem;
  background: var(--panel);
  font-variant-numeric: tabular-nums;
}

/* The bar along the top */

.top {
  grid-area: top;
  display: flex;
  flex-wrap: wrap;
  gap: 0.5rem 1rem;
  align-items: center;
  justify-content: space-between;
  padding: 0.5rem 1rem;
  border-bottom: 1px solid var(--rule);
}
.top hgroup { display: flex; flex-flow: row wrap; gap: 0 0.9rem; align-items: baseline; }
.top h1 { margin: 0; font: italic 600 1.35rem Georgia, serif; }
.top p { margin: 0; }
.controls { display: flex; flex-wrap: wrap; gap: 0.4rem; align-items: center; }
.controls > [aria-pressed="true"] { color: var(--panel); background: var(--clear); }

/* The stage */

.filter-tabs { display: none; }

/* It's clipped, since a browser scrolls what's merely hidden to show a button that gets the focus. */
.stage { grid-area: stage; position: relative; margin: 0; padding: 0; overflow: clip; }
.stage canvas, .chalk { position: absolute; inset: 0; width: 100%; height: 100%; }
.stage canvas { cursor: crosshair; touch-action: none; }
.notes { position: absolute; inset: 0.4rem 0 auto; display: grid; gap: 0.4rem; justify-items: center; pointer-events: none; }
.chalk:has(.retest) ~ .notes { top: 3.4rem; }
.notes p {
  margin: 0;
  padding: 0.35rem 0.9rem;
  border: 1px solid #c9a35c;
  border-radius: 1rem;
  background: var(--panel);
}
.keys-hint { display: none; }
canvas:focus-visible ~ .notes .keys-hint { display: block; }
.stage canvas:focus-visible { outline-offset: -3px; }
.no-gpu { position: absolute; inset: 1rem 1rem auto; }
.chalk { display: flex; pointer-events: none; user-select: none; }
.share { position: relative; flex: 1; min-width: 0; }
.share > svg { width: 100%; height: 100%; }
.retest { position: absolute; top: 0.5rem; left: 50%; translate: -50%; white-space: nowrap; pointer-events: auto; }
.chalk text { font-size: 1.2px; text-anchor: middle; text-rendering: geometricPrecision; fill: var(--chalk); }
.chalk text { paint-order: stroke; stroke: #0d181bb0; stroke-width: 0.25; stroke-linejoin: round; }
.chalk line { stroke: var(--chalk); stroke-width: 0.12; stroke-dasharray: 0.5; }
.chalk rect { fill: #ffffff55; }
.chalk .cursor { fill: none; stroke: var(--clear); stroke-width: 0.25; }
.chalk .amount { font-size: 1.75px; font-weight: 700; fill: white; }

/* The cards */

.cards { grid-area: cards; display: flex; }
.filter-card { flex: 1; min-width: 0; padding: 0.5rem 0.6rem; container-type: inline-size; }
.filter-card + .filter-card { border-left: 1px solid var(--rule); }
.filter-card header { display: flex; gap: 0.45rem; align-items: center; margin-bottom: 0.3rem; }
.filter-card header > button { flex: 0 1 auto; width: auto; min-width: 0; }
.design-name { overflow: hidden; white-space: pre; text-overflow: ellipsis; }

/* A long name takes two small lines, since a taller card would move the tubes under the brush. */
.design-name.long { max-height: 2em; font-size: 0.7rem; line-height: 1; text-align: left; white-space: pre-wrap; overflow-wrap: anywhere; }
.letter {
  flex: none;
  width: 1.5rem;
  border-radius: 50%;
  line-height: 1.5rem;
  text-align: center;
  color: var(--panel);
  background: var(--stand);
}
.state { flex-shrink: 100000; margin-left: auto; font-size: 0.8rem; font-weight: 600; line-height: 1; text-align: right; }
.is-clear { color: var(--clear); }
.is-cloudy { color: #dcb27a; }
.is-sealed, .is-too_slow, .is-clogged { color: #ff8577; }

.counts { border: none; border-radius: 0; background: none; --row-background: var(--panel); }
.counts :is(th, td, tr) { height: auto; padding: 0 0.15rem; border: none; font-size: 0.72rem; background: none; box-shadow: none; }
.counts thead th { font-size: 0.65rem; font-weight: 400; }
.speck::before {
  content: "";
  display: inline-block;
  width: 12px;
  height: 9px;
  background: radial-gradient(circle closest-side, var(--speck) 85%, transparent) 20% / var(--speck-size) no-repeat;
}

/* A narrow card leaves out the total, which is the sum of the other columns. */
@container (width < 17.5rem) {
  .counts tr > :nth-child(2) { display: none; }
}

/* It packs its columns too. In a wide typeface, a heading wraps sooner than be cut off. */
@container (width < 18.5rem) {
  .counts :is(th, td) { padding: 0 0.08rem; }
  .counts thead th { font-size: 0.6rem; letter-spacing: -0.02em; white-space: normal; overflow-wrap: anywhere; }
}

/* The side panel */

aside {
  grid-area: side;
  display: flex;
  flex-direction: column;
  gap: 0.9rem;
  width: 18rem;
  padding: 0.7rem 0.8rem;
  overflow-y: auto;
  border-left: 1px solid var(--rule);
}
aside h2 { margin: 0 0 0.35rem; font-size: 0.72rem; letter-spacing: 0.08em; text-transform: uppercase; color: var(--muted-foreground); }
.materials { display: grid; grid-template-columns: repeat(auto-fill, minmax(10.5rem, 1fr)); margin-bottom: 0.5rem; }
.material {
  display: grid;
  grid-template-columns: auto 1fr;
  gap: 0 0.6rem;
  padding: 0.2rem 0.35rem;
  border-radius: 0.5rem;
  line-height: 1.15;
  text-align: left;
}
.material:hover { background: var(--rule); }
.material[aria-pressed="true"] { background: #38bdf826; box-shadow: inset 0 0 0 1px var(--clear); }
.material small { font-size: 0.72rem; color: var(--muted-foreground); }
.swatch { grid-row: span 2; width: 1.9rem; height: 1.9rem; border-radius: 0.35rem; }
.of-gravel { fill: #737b84; background: radial-gradient(#8b9299, #4d555e 62%, #0a2436 68%) 0 0 / 15px 15px; }
.of-grit { fill: #5f8263; background: radial-gradient(#7d947d, #44594c 62%, #0a2436 68%) 0 0 / 10px 10px; }
.of-sand { fill: #c9b283; background: radial-gradient(#c9b283 45%, #5d4f33 70%) 0 0 / 5px 5px; }
.of-charcoal { fill: #22252b; background: conic-gradient(#3b4048 20%, #14161a 0 65%, #262a30 0) 0 0 / 7px 7px; }
.of-cloth { fill: #e3e5e0; background: repeating-conic-gradient(#d5d7d2 0 25%, #a3a7a3 0 50%) 0 0 / 6px 6px; }
.of-clay { fill: #95593b; background: #95593b; }
.of-water { fill: #1b6790; background: linear-gradient(#1b6790, #0a2436); }

.hint { margin: 0; font-size: 0.8rem; color: var(--muted-foreground); }
.legend { display: flex; gap: 0.9rem; margin: 0.4rem 0 0.2rem; }
.key { margin: 0.35rem 0; padding: 0; list-style: none; }
.key li { display: flex; gap: 0.45rem; align-items: center; margin: 0; }
.looks { display: grid; grid: repeat(3, auto) / auto-flow auto; justify-content: start; column-gap: 0.9rem; }
.looks li { margin: 0.1rem 0; }

/* These are the looks that draw/xray.stet gives a cell, and draw/currents.stet gives sludge. */
.look { flex: none; width: 1.25rem; height: 1.25rem; forced-color-adjust: none; }
.look.blocked {
  --stroke: transparent 40%, black 42% 58%, transparent 60%;
  border: 0.2rem solid white;
  background: linear-gradient(45deg, var(--stroke)), linear-gradient(-45deg, var(--stroke)), white;
}
.look.clay { background: #747474; }
.look.open { border: 1px solid #ffffff55; background: #071624; }
.look.pores {
  border-radius: 0.25rem;
  background: linear-gradient(90deg, color-mix(in srgb-linear, var(--speck) 45%, black) 40%, color-mix(in srgb-linear, var(--speck) 10%, black));
}
.look.sludge { border-radius: 0.25rem; background: radial-gradient(closest-side, #34191c 70%, #81593f 88%, #c9b283 98%); }

.chart { display: block; width: 100%; max-width: 26rem; }
.chart line { stroke: var(--rule); }
.chart text { font-size: 9px; text-anchor: end; fill: var(--muted-foreground); }
.chart polyline, .lines line {
  fill: none;
  stroke: var(--stand);
  stroke-width: var(--line-width);
  stroke-dasharray: var(--dashes);
  stroke-linecap: round;
  stroke-linejoin: round;
}
.lines { display: flex; gap: 1.4rem; justify-content: center; max-width: 26rem; margin-bottom: 0; }
.lines svg { width: 2rem; }
.lines b { color: var(--stand); }
.new-class { margin-top: 0.4rem; }
.scores button { height: auto; min-height: 1.3rem; font-size: inherit; white-space: pre; }

/* The board */

.open-board { margin-left: auto; }
.board { display: flex; flex-direction: column; gap: 0.6rem; width: min(100vw - 2rem, 90rem); max-width: none; height: calc(100dvh - 2rem); max-height: none; }
.board > * { margin-block: 0; }
.board > dialog { margin: auto; }
.board > header p { margin: 0; }
.board > header { display: flex; flex-wrap: wrap; gap: 0.5rem; align-items: center; }
.board > header h2 { margin: 0 auto 0 0; font: italic 600 1.8rem Georgia, serif; }
.standings { min-height: 0; }
.standings th { padding-inline: 0.6rem; font-size: 1.1rem; }
.standings td { padding: 0.25rem 0.6rem; font-size: clamp(1.25rem, 2.1vw, 2rem); line-height: 1.2; }
.standings :is(.place, .clear) { font-weight: 700; }
.standings .clear { color: var(--clear); }
.standings .name { white-space: pre-wrap; overflow-wrap: anywhere; }
.standings button { font-size: 1rem; vertical-align: middle; }
.standings :is(.more, .remove) button { padding-inline: 0.6rem; }
.standings button + button { margin-left: 0.3rem; }
.standings .tubes { padding-left: 1.8rem; }
.standings th:nth-child(6) { padding-left: 1.8rem; }
.thumbnail { display: block; width: 3.25rem; outline: 1px solid #ffffff55; shape-rendering: crispEdges; }
.as-typed { white-space: pre-wrap; overflow-wrap: anywhere; }
.code { width: 100%; font-family: ui-monospace, monospace; word-break: break-all; }
.adding .code { height: 11rem; white-space: pre; field-sizing: fixed; }
.reports { display: flex; gap: 0.5rem; align-items: start; max-height: 35dvh; padding: 0.5rem 0.8rem; overflow-y: auto; border: 1px solid var(--rule); border-radius: 0.5rem; }
.reports ul { flex: 1; columns: 16rem; min-width: 0; margin: 0; padding: 0; list-style: none; font-size: 1.05rem; }
.reports li { margin: 0; break-inside: avoid; }
.removal { display: flex; gap: 0.8rem; align-items: center; min-height: 2.75rem; }
.reports + .removal { margin-top: 0.6rem; }
.removal p { min-width: 0; margin: 0; padding: 0.2rem 0.5rem; border-radius: 0.5rem; font-size: 1.25rem; }
.removal button { flex: none; font-size: 1rem; }
.unreadable { color: #ff8577; }
.testing { font-size: 1.25rem; font-weight: 400; color: var(--muted-foreground); }
.tube { width: 2.5rem; padding: 0; font-weight: 700; }
.tube[aria-current="true"] { color: var(--panel); background: var(--stand); }

/* A small projector needs its whole width for the columns. */
@media (width < 72rem) {
  .board { width: 100vw; height: 100dvh; margin: 0; padding: 0.6rem; border-radius: 0; }
}

/* A narrow board folds each result onto several lines, and gives its figures their units. */
@media (width < 62rem) {
  .board > header h2 { font-size: 1.3rem; }
  .standings :is(table, tbody, tr) { display: block; min-width: 0 !important; }
  .standings :is(thead, colgroup) { display: none; }
  .standings tr:has(.place) {
    display: grid;
    grid-template: "place layers name name name" "place layers clear full full" "tubes tubes tubes tubes tubes" "more more more more remove" / 2rem auto auto 1fr auto;
    align-items: center;
    height: auto;
    padding: 0.5rem 0;
    border-bottom: 1px solid var(--rule);
  }
  .standings td { display: block; width: auto !important; max-width: none !important; height: auto; padding: 0.1rem 0.3rem; border: none; text-align: left; background: none; box-shadow: none; }
  .standings .place { grid-area: place; padding: 0; text-align: center; }
  .standings .layers { grid-area: layers; }
  .standings .name { grid-area: name; }
  .standings .clear { grid-area: clear; }
  .standings .full { grid-area: full; }
  .standings .tubes { grid-area: tubes; padding: 0.4rem 0.3rem 0.2rem; }
  .standings .more { grid-area: more; }
  .standings .remove { grid-area: remove; }
  .standings td::before, .standings td::after { font-size: 0.85rem; font-weight: 400; color: var(--muted-foreground); }
  .standings .tubes::before { content: "Put in "; }
  .standings tr:not(:has(.testing)) .clear::after { content: " mL clear"; }
  .standings tr:not(:has(.testing)) .full::after { content: "% full"; }
}

/* A narrow window stacks the parts, and scrolls. */
@media (width < 62rem) {
  main { grid-template: "top" auto "stage" min(60vw, 85dvh) "side" auto "cards" auto / minmax(0, 1fr); height: auto; }
  aside { width: auto; border-left: none; }
  .cards { flex-wrap: wrap; }
  .filter-card { flex-basis: 16rem; }
}

/* A phone slides the stage along, to show one filter at a time. */
@media (width < 36rem) {
  main { grid-template: "top" auto "tabs" auto "stage" max(62dvh, 24rem) "cards" auto "side" auto / minmax(0, 1fr); }
  .top { padding: 0.4rem 0.5rem; }
  .top p, .top button:not(.icon) svg { display: none; }
  .top .controls { gap: 0.15rem; }
  .filter-tabs { grid-area: tabs; display: flex; justify-content: center; }
  .stage canvas, .chalk { left: var(--slide); width: 300%; max-width: none; }
  .showing-a { --slide: 0; }
  .showing-b { --slide: -100%; }
  .showing-c { --slide: -200%; }
  .filter-card:not(.showing-a .stand-a, .showing-b .stand-b, .showing-c .stand-c) { display: none; }
  .retest:not(.showing-a .retest-a, .showing-b .retest-b, .showing-c .retest-c) { display: none; }
}
