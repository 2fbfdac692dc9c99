@import "stet/look";

@palette { color: #1f6f54; gray: warm }

:root {
  --font-size: 14px;
  --radius: 8px;
  --font-heading: "Iowan Old Style", "Palatino Linotype", Palatino, Charter, Georgia, serif;
  --paper: light-dark(#f7f4ed, #171613);
  --well: light-dark(#ede8dc, #201f1b);
  --sheet: light-dark(#fffefb, #2c2a25);
  --rule: light-dark(#ddd6c6, #3d3a33);
  --loss: light-dark(#b3361c, #ff9a80);
  --bare: light-dark(#e0573a, #f07a5c);
  --highlight: light-dark(#fbe9a6, #5c4d16);
  --stock: light-dark(#a9d3bf, #3f7a62);
}

body { background: var(--paper) }

/* The frame */

.app { display: flex; flex-direction: column; min-height: 100dvh }
.app > main { flex: 1; min-height: 0; display: flex; flex-direction: column; gap: 12px; padding: 12px 20px 16px }

.top { display: flex; align-items: center; gap: 8px 28px; padding: 8px 20px; background: var(--sheet); border-bottom: 1px solid var(--rule) }
.top h1 { display: flex; align-items: center; gap: 8px; margin: 0; font-size: 1.3rem; white-space: nowrap; color: var(--primary-text) }
.actions { display: flex; align-items: center; gap: 4px; margin-inline-start: auto }
.toolbar { display: flex; flex-wrap: wrap; align-items: center; gap: 8px }

.search { width: 16rem }
.top [role=tablist] { align-self: stretch; margin: -8px 0 -9px; border: 0; box-shadow: none }
.top [role=tab] { height: auto }
.screen { flex: 1; min-height: 0; display: flex; flex-direction: column; margin: 0; padding: 0 }
.beside { flex: 1; min-height: 0; display: flex; gap: 16px }

@media (max-width: 1099px) { .beside { flex-direction: column } }

@media (max-width: 860px) {
  .app > main { padding-inline: 12px }
  .top { flex-wrap: wrap; gap: 4px 8px; padding-inline: 12px }
  .top h1 { font-size: 1.15rem }
  .top [role=tablist] { order: 1; flex: 1 0 100%; height: 40px; margin-top: 0 }
  .actions { gap: 0 }
  .search { flex: 1 0 100% }
}

/* A wide window holds the whole page, and its parts scroll by themselves. */
@media screen and (min-width: 1100px) and (min-height: 600px) {
  .app { height: 100dvh }
}

/* Pieces that several screens share */

/* Steps of the golden angle keep hues apart, and those that still come close differ in lightness. */
.tinted { --tint: oklch(calc(.58 + mod(var(--n), 3) * .1) .13 calc(250 + var(--n) * 137.5)) }

.loss { color: var(--loss); font-weight: 600; font-variant-numeric: tabular-nums; white-space: nowrap }
.place::before { content: ""; display: inline-block; width: .65em; height: .65em; margin-inline-end: .4em; border-radius: 50%; background: var(--tint) }
.shelf-chart { display: block; width: 100%; height: 14px }
.shelf-chart .stock { fill: var(--stock) }
.shelf-chart .bare { fill: var(--bare) }
.shop-name { display: inline; min-width: 0; max-width: 100%; font-weight: 600; text-align: start; white-space: normal; overflow-wrap: anywhere; cursor: pointer }
.shop-name:hover { text-decoration: underline }
.pin svg { display: inline; width: 12px; height: 12px; vertical-align: -1px; color: var(--primary-text); fill: currentColor }
.toast, .field-error { overflow-wrap: anywhere }
.day-picker { display: flex; flex-wrap: wrap; gap: 6px 16px }

/* Paper */

.print-only { display: none }

@media print {
  body { background: none }
  .print-only { display: grid }
  .screen-only, .actions, .top [role=tablist] { display: none }
}
