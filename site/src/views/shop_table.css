.shop-table { flex: 1; min-height: 0; padding: 14px; border: 1px solid var(--rule); border-radius: 12px; background: var(--background); overflow-y: auto }
.shop-table :global(.shop-name) { white-space: nowrap }
