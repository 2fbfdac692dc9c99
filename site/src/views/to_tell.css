.shops-to-tell { width: min(46rem, 100vw - 24px); max-width: none }
.shops-to-tell :global(td) { white-space: normal; overflow-wrap: anywhere }
