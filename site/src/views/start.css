.banner { display: flex; flex-wrap: wrap; justify-content: center; align-items: baseline; gap: 0 14px; margin: 0; padding: 5px 20px; background: color-mix(in srgb, var(--stock) 38%, var(--paper)); font-size: 13px }
.banner button { font-size: inherit; font-weight: 600 }

.welcome { display: grid; justify-items: center; gap: 14px; max-width: 34rem; margin: auto; padding-bottom: 10dvh; text-align: center }
.welcome > :global(svg) { width: 56px; height: 56px; stroke-width: 1.25; color: var(--primary-text) }
.welcome h2 { margin: 0; font: 600 30px/1.2 var(--font-heading) }
.welcome p { margin: 0; font-size: 15px; color: var(--muted-foreground) }
.welcome .row { justify-content: center }

@media print { .banner { display: none } }
