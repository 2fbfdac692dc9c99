.summary { display: grid; grid-template-columns: repeat(4, auto); justify-content: space-between; gap: 10px 24px; margin: 0; padding: 0 2px }
.summary div { display: grid; grid-template-columns: auto 1fr; align-items: baseline; gap: 0 8px }
.summary dt { grid-column: 1 / -1; font-size: 11px; font-weight: 600; letter-spacing: .06em; text-transform: uppercase; color: var(--muted-foreground) }
.summary dd { margin: 0; font-size: 12px; color: var(--muted-foreground) }
.summary dt + dd { font: 600 24px/1.25 var(--font-heading); white-space: nowrap; color: var(--foreground) }
.summary dd.loss { color: var(--loss) }

.left-out { display: flex; align-items: baseline; gap: 8px 16px; padding: 8px 12px; border: 1px solid color-mix(in srgb, var(--bare) 45%, transparent); border-radius: 10px; background: color-mix(in srgb, var(--bare) 10%, var(--sheet)) }
.left-out h2 { margin: 0; font-size: 14px; white-space: nowrap; color: var(--loss) }
.left-out h2 :global(svg) { display: inline; margin-inline-end: 6px; vertical-align: -2px }
.left-out ul { flex: 1; min-width: 0; display: grid; gap: 2px; margin: 0; padding: 0; list-style: none; font-size: 13px }
.left-out li { display: flex; flex-wrap: wrap; align-items: baseline; gap: 0 14px; min-width: 0; margin: 0 }
.left-out small { white-space: nowrap; color: var(--muted-foreground) }

@media screen { .left-out ul { max-height: 6.8em; overflow-y: auto } }
@media print { .left-out > button { display: none } }

@media (max-width: 1099px) {
  .summary div { grid-template-columns: 1fr }
}

@media (max-width: 700px) {
  .summary { grid-template-columns: 1fr 1fr; gap: 10px 12px }
  .summary dt { letter-spacing: .02em }
  .left-out { flex-direction: column; align-items: stretch }
}
