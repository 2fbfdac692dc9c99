.notices { width: min(46rem, 100vw - 24px); max-width: none }
.notices :global(td) { white-space: normal; overflow-wrap: anywhere }
