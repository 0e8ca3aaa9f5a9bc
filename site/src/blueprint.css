circle { fill: none; stroke: var(--blueprint); stroke-width: 4 }
circle.filled { fill: var(--blueprint); fill-opacity: 0.8 }

.blueprint :global(.wake) { fill: var(--blueprint); fill-opacity: 0.16; stroke: var(--blueprint); stroke-dasharray: none }
.blueprint :global(.wing-note) { fill: white; stroke: var(--blueprint) }
