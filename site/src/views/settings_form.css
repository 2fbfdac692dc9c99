.settings { width: min(36rem, 100vw - 24px); max-width: none }
.fields { display: grid; grid-template-columns: repeat(auto-fill, minmax(9rem, 1fr)); gap: 12px; align-items: start }
.fields input { width: 100% }
.muted { margin: -8px 0 0; font-size: 13px }
