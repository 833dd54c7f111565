.label { pointer-events: none; text-anchor: middle }
.label text { fill: var(--ink); stroke: var(--halo); stroke-width: 0.25em; stroke-linejoin: round; paint-order: stroke }
.name { font-weight: 600 }

.tag rect { fill: var(--hue) }
.tag text { fill: var(--floor); stroke: none; text-anchor: start }

.sign { fill: var(--muted-foreground); text-anchor: middle; dominant-baseline: central }
