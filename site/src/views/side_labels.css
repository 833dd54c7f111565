text { text-anchor: middle }
.name { font-weight: 600 }

.own text { fill: var(--ink); font-weight: 700 }
.measure text { fill: var(--hue) }

.caption text { fill: var(--ink); stroke: var(--halo); stroke-width: 0.25em; stroke-linejoin: round; paint-order: stroke }
.caption .note { fill: var(--clear-ink) }
.hits .note { fill: var(--danger-ink) }
