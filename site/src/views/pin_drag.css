.held { position: fixed; z-index: 10; translate: -50% calc(-100% - 12px); display: flex; align-items: center; gap: 6px; width: max-content; max-width: 80vw; padding: 4px 10px; border: 1px solid var(--primary); border-radius: var(--radius); background: var(--sheet); box-shadow: 0 4px 12px rgb(0 0 0 / .18); font-size: 13px; pointer-events: none }
.held strong { overflow: hidden; text-overflow: ellipsis; white-space: nowrap }
.held span { white-space: nowrap }
.held :global(svg) { flex: none; width: 14px; height: 14px; color: var(--primary-text) }
