.suggestions { flex: 0 0 272px; min-height: 0; display: flex; flex-direction: column; gap: 10px; outline: none }
.suggestions > header { display: flex; align-items: center; justify-content: space-between; gap: 8px; min-height: 32px }
.suggestions > header h2 { margin: 0; font-size: 17px }
.nothing { display: grid; justify-items: center; gap: 8px; margin: 0; padding: 28px 20px; border: 1px dashed var(--rule); border-radius: 12px; text-align: center; color: var(--muted-foreground) }

ul { margin: 0; padding: 0; list-style: none }
li { margin: 0 }
.cards { display: grid; grid-template-columns: repeat(auto-fill, minmax(240px, 1fr)); align-content: start; gap: 8px; overflow-y: auto; scrollbar-width: thin }
.suggestion { display: grid; grid-template-columns: minmax(0, 1fr) auto; align-items: center; align-content: start; gap: 8px; padding: 10px 12px; border: 1px solid color-mix(in srgb, var(--stock) 70%, var(--rule)); border-radius: 12px; background: color-mix(in srgb, var(--stock) 16%, var(--sheet)) }
.outcome { display: grid; margin: 0; font-size: 12px; line-height: 1.3; color: var(--muted-foreground) }
.outcome strong { font: 600 17px/1.2 var(--font-heading); color: var(--primary-text) }
.suggestion > button { background: var(--sheet); border: 1px solid var(--stock); color: var(--primary-text) }

.moves { grid-column: 1 / -1; display: grid; gap: 6px; font-size: 13px; line-height: 1.3 }
.moves li { display: grid; grid-template-columns: 16px minmax(0, 1fr) auto; align-items: center; gap: 0 8px }
.moves :global(svg) { grid-row: span 2; color: var(--primary-text) }
.moves .down :global(svg) { color: var(--muted-foreground) }
.moves small { grid-area: 2 / 2; font-size: 11.5px; color: var(--muted-foreground) }
.change { grid-area: 1 / 3 / 3; font-size: 12px; color: var(--muted-foreground) }
.change.loss { color: var(--loss) }

.all-trades { width: min(42rem, 100vw - 24px); max-width: none }
.sides { display: grid; grid-template-columns: repeat(auto-fit, minmax(15rem, 1fr)); gap: 20px 32px; max-height: 56dvh; padding-inline-end: 8px; overflow-y: auto; outline: none }
.sides h3 { margin: 0 0 10px; font-size: 14px }
footer { display: flex; justify-content: end; gap: 8px }

@media (max-width: 1099px) { .suggestions { flex: none } }
