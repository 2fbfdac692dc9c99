.shop-dialog { width: min(40rem, 100vw - 24px); max-width: none }
h2 { overflow-wrap: anywhere }
.pair, .trio { display: grid; grid-template-columns: 1fr 1fr; gap: 12px; align-items: start }
.trio { grid-template-columns: repeat(3, 1fr) }
.field { display: grid; gap: 4px; min-width: 0 }
.field :global(input) { width: 100% }
.delete { margin-inline-end: auto }

.frequencies { width: 100%; display: grid; grid-template-columns: repeat(4, 1fr); gap: 8px }
.frequency { display: grid; grid-template-columns: auto 1fr; align-items: center; gap: 8px 6px; padding: 10px; border: 1px solid var(--rule); border-radius: var(--radius); cursor: pointer }
.frequency input { grid-area: 1 / 1 }
.frequency strong { grid-area: 1 / 2 }
.frequency:has(:checked) { border-color: var(--primary); box-shadow: 0 0 0 1px var(--primary) }
.frequency :global(.shelf-chart) { grid-column: 1 / -1; height: 26px }
.outcome { grid-column: 1 / -1; font-size: 13px }
.advice, form > .field-error { margin: 0; font-size: 13px }

@media (max-width: 560px) {
  .pair { grid-template-columns: 1fr }
  .trio, .frequencies { grid-template-columns: 1fr 1fr }
}
