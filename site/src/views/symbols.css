.body { fill: var(--fill); stroke: var(--outline); stroke-width: 0.55 }
.head { fill: var(--head); stroke: var(--outline); stroke-width: 0.45 }
.hung .body { fill-opacity: 0.55; stroke-dasharray: 2 1.2 }
.wheel { fill: var(--ink) }

.details { fill: none; stroke: var(--outline); stroke-opacity: 0.3; stroke-width: 0.35 }
.steel { fill: var(--steel) }
.roof { fill: var(--fill) }
.cutter { stroke: var(--danger-ink); stroke-opacity: 1; stroke-width: 0.9; stroke-linecap: round }
