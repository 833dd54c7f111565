.label { pointer-events: none; text-anchor: middle }
.label text { fill: var(--ink); stroke: var(--halo); stroke-width: 0.25em; stroke-linejoin: round; paint-order: stroke }
.name { font-size: 0.92em; font-weight: 600 }
.height { font-size: 0.85em }

.tag rect { fill: var(--hue) }
.tag text { fill: var(--floor); stroke: none }
.tag .name { font-size: 1em }

@media (width < 40rem) {
  .label { font-size: 1.25em }
  .tag { font-size: 1.45em }
}
