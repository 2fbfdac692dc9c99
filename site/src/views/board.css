.board { flex: 1; min-width: 0; min-height: 0; display: flex; flex-direction: column; gap: 10px }

.key { display: flex; gap: 14px; margin: 0 0 0 auto; font-size: 12px; color: var(--muted-foreground) }
.key span::before { content: ""; display: inline-block; width: 18px; margin-inline-end: 5px }
.key .stock::before { height: 11px; background: var(--stock); clip-path: polygon(0 0, 100% 100%, 0 100%) }
.key .bare::before { height: 4px; background: var(--bare) }

.lanes { flex: 1; min-height: 0; display: grid; grid-template-columns: minmax(176px, .85fr) repeat(3, minmax(190px, 1fr)); grid-template-rows: minmax(0, 1fr); gap: 10px; overflow-x: auto }
.lane { position: relative; display: flex; flex-direction: column; min-height: 0; border-radius: 12px; background: var(--well) }
.lane-unranked { background: none; border: 1px dashed var(--rule) }
.lane > header { display: grid; gap: 2px; padding: 10px 12px 8px }
.lane h2 { margin: 0; font-size: 17px }
.lane > header p { display: flex; justify-content: space-between; gap: 8px; margin: 0; font-size: 12px; color: var(--muted-foreground) }
.lane > header button { margin-top: 6px }
.count { margin-inline-start: 2px; font: 500 13px var(--font-sans); color: var(--muted-foreground) }
.lane :global(ul) { flex: 1; min-height: 6rem; align-content: start; gap: 6px; padding: 2px 8px 8px; overflow-y: auto; scrollbar-width: thin }
.lane :global(.sortable-row) { gap: 0; padding: 6px 10px 8px 2px; background: var(--sheet); border-color: var(--rule) }
.lane :global(.sortable-handle) { margin: 0 -3px; opacity: .55 }
.lane-empty { position: absolute; inset: 7.5rem 12px auto; text-align: center; color: var(--muted-foreground); pointer-events: none }

.shop-card { flex: 1; min-width: 0; display: grid; grid-template-columns: minmax(0, 1fr) auto; gap: 2px 6px; font-size: 13px }
.title { display: flex; align-items: center; gap: 4px; min-width: 0 }
.title :global(svg) { flex: none; width: 12px; height: 12px; color: var(--muted-foreground) }
.title :global(.pin svg) { color: var(--primary-text) }
.title :global(.shop-name) { line-height: 1.25 }
.shop-card > .loss { line-height: 1.25 }
.shop-card p { grid-column: 1 / -1; display: flex; justify-content: space-between; gap: 6px; margin: 0; font-size: 11.5px; white-space: nowrap; color: var(--muted-foreground) }
.shop-card :global(.place) { overflow: hidden; text-overflow: ellipsis }
.shop-card :global(.shelf-chart) { grid-column: 1 / -1; margin-top: 2px }
.left-out .when { color: var(--loss); font-weight: 600 }

@media (max-width: 1099px), (max-height: 599px) {
  .lanes { flex: none; height: 78dvh }
}

@media (max-width: 700px) {
  .key { margin: 0 }
  .lanes { grid-template-columns: repeat(4, 68vw) }
}
