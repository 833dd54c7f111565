.walls { fill: var(--wall) }
.floor { fill: var(--floor) }
.grid { fill: none; stroke: var(--grid); stroke-width: 0.5 }
.outside { fill: var(--outside) }

.gap { fill: var(--floor); stroke: var(--floor); stroke-width: 0.3 }
.leaf { fill: var(--steel); stroke: var(--wall); stroke-width: 0.5 }
.open .leaf { fill: transparent; stroke-dasharray: 1.5 1.5; stroke-opacity: 0.45 }
.open.forbidden .leaf { fill: var(--danger-ink); fill-opacity: 0.25 }
