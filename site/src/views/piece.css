.piece { cursor: grab; outline: none }
.piece:active { cursor: grabbing }

.outline { fill: transparent; stroke-width: 0.7; stroke-dasharray: 2.2 1.4 }
.piece:hover .outline { stroke: color-mix(in srgb, var(--ink) 35%, transparent) }
.piece[aria-pressed="true"] .outline { stroke: var(--ink) }
.piece:focus-visible .outline { stroke: var(--ring); stroke-width: 1.2; stroke-dasharray: none }
