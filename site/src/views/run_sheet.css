h2 { display: flex; align-items: baseline; justify-content: space-between; gap: 8px; margin: 0; font-size: 17px }
small { font-size: 11.5px; font-weight: 400; white-space: nowrap; color: var(--muted-foreground) }
p { margin: 2px 0 0; font-size: 13px }
section { margin-top: 12px; padding-inline-start: 10px; border-inline-start: 3px solid var(--tint) }
h3 { display: flex; align-items: baseline; justify-content: space-between; gap: 8px; margin: 0 0 2px; font-size: 14px; overflow-wrap: anywhere }
ol { margin: 0; padding: 0; list-style: none }
li { display: grid; grid-template-columns: 2.8em minmax(0, 1fr) auto; align-items: baseline; gap: 6px; margin: 0; padding: 2px 0; font-size: 13px }
li :global(.shop-name) { font-weight: 400 }
time { text-align: end; font-variant-numeric: tabular-nums; color: var(--muted-foreground) }
.found { border-radius: 4px; background: var(--highlight) }
.lunch span { font-weight: 600 }
.lunch :global(svg) { display: inline; width: 12px; height: 12px; margin-inline-end: 5px; vertical-align: -1px }
.between { margin-top: 12px; padding-inline-start: 13px }
