.restore { width: min(30rem, 100vw - 24px); max-width: none }
p { margin: 0; font-size: 13px; overflow-wrap: anywhere }
.source { display: grid; justify-items: start; gap: 8px }
.verdict { display: grid; gap: 2px; min-height: 1.4em }
