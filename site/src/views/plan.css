.plan { height: 100% }
svg { display: block; width: 100%; height: 100%; overflow: visible; user-select: none }

.label { pointer-events: none; text-anchor: middle }
.label text { fill: var(--ink); stroke: var(--halo); stroke-width: 0.28em; stroke-linejoin: round; paint-order: stroke }
.name { font-weight: 650 }
.height { font-size: 0.85em }
