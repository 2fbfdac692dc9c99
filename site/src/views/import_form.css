.import { width: min(40rem, 100vw - 24px); max-width: none }
p { margin: 0; font-size: 13px }
.source { display: grid; justify-items: start; gap: 8px }
.source label { width: 100% }
textarea { field-sizing: fixed; width: 100%; height: 10rem; font: 12px/1.5 ui-monospace, monospace; white-space: pre; overflow: auto }
.verdict { display: grid; gap: 2px; min-height: 1.4em }
.skipped, .short { margin-bottom: 6px; font-weight: 600; white-space: pre-wrap; overflow-wrap: anywhere }
