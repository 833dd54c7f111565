.plan { height: 100% }
svg { display: block; width: 100%; height: 100%; overflow: visible; user-select: none }
.collision { fill: var(--danger-ink); fill-opacity: 0.2; stroke: var(--danger-ink); stroke-width: 0.6; stroke-dasharray: 0.8 0.8; pointer-events: none }
