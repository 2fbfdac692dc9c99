.calendar { flex: 1; min-width: 0; min-height: 0; display: flex; flex-direction: column; gap: 10px }
.end { margin-inline-start: auto }
.weeks { flex: 1; min-height: 0; display: grid; grid-template-columns: auto repeat(var(--days), minmax(0, 1fr)); grid-auto-rows: minmax(min-content, 1fr); gap: 8px; margin: -2px; padding: 2px; overflow-y: auto }
.weeks h2 { margin: 0; writing-mode: vertical-rl; rotate: 180deg; text-align: center; font-size: 11px; letter-spacing: .06em; text-transform: uppercase; color: var(--muted-foreground) }

.tile { display: flex; flex-direction: column; align-items: stretch; justify-content: start; gap: 8px; height: auto; min-width: 0; padding: 10px; border: 1px solid var(--rule); border-radius: 10px; background: var(--sheet); font-size: 12px; text-align: start; cursor: pointer; transition: opacity .15s }
.tile:hover { border-color: var(--primary) }
.tile[aria-pressed=true] { border-color: var(--primary); box-shadow: 0 0 0 1px var(--primary) }
.dimmed { opacity: .4 }
.tile.target { border-color: var(--primary); background: color-mix(in srgb, var(--primary) 14%, var(--sheet)); opacity: 1 }
.heading { display: flex; flex-wrap: wrap; justify-content: space-between; gap: 0 6px; white-space: nowrap }
.date { color: var(--muted-foreground) }
.date b { color: var(--foreground) }
.today { color: var(--primary-text); font-weight: 600 }
.length { font-weight: 600; font-variant-numeric: tabular-nums }

.bar { flex: none; width: 100%; height: 26px; border-radius: 3px; background: var(--well) }
.drive { fill: var(--muted-foreground) }
.call { fill: var(--tint); stroke: var(--sheet); stroke-width: .6px; vector-effect: non-scaling-stroke }
.lunch { fill: color-mix(in srgb, var(--muted-foreground) 70%, var(--well)) }

.places { display: grid; grid-template-columns: minmax(0, 1fr); gap: 1px }
.leg { display: flex; justify-content: space-between; gap: 6px; white-space: nowrap }
.leg :global(.place), .found { overflow: hidden; text-overflow: ellipsis; white-space: nowrap }
.leg > :last-child { color: var(--muted-foreground) }
.found { padding: 0 4px; border-radius: 4px; background: var(--highlight); font-weight: 600 }

.day { flex: 0 0 300px; min-height: 0; padding: 14px; border: 1px solid var(--rule); border-radius: 12px; background: var(--sheet); overflow-y: auto; scrollbar-width: thin }
.day :global(li:not(.lunch)) { cursor: grab; user-select: none; -webkit-touch-callout: none }
.hint { display: block; margin: 0 0 6px; font-size: 12px }
#day-top { scroll-margin: 14px 0 0 }

.sheets { grid-template-columns: 1fr 1fr; gap: 24px 32px }
.sheets :global(.run-sheet) { break-inside: avoid }

@media (max-width: 1099px) {
  .day, .weeks { flex: none }
  #day-top { scroll-margin-bottom: 60dvh }
}

@media (max-width: 700px) {
  .segmented { flex: 1 0 100% }
  .segmented button { flex: 1 }
  .weeks { grid-template-columns: repeat(2, minmax(0, 1fr)); grid-auto-rows: auto }
  .weeks h2 { grid-column: 1 / -1; margin-top: 8px; writing-mode: horizontal-tb; rotate: none; text-align: start }
}
