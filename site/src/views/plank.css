.board-on-plan { pointer-events: none }

.plank { fill: var(--board); stroke: var(--board-edge); stroke-width: 0.4 }
.plank.stuck { fill-opacity: 0.45; stroke: var(--danger-ink); stroke-width: 0.6; stroke-dasharray: 2 1.2 }
.grain { fill: none; stroke: var(--board-edge); stroke-opacity: 0.3; vector-effect: non-scaling-stroke }

.blocker { fill: var(--blocking); fill-opacity: 0.16; stroke: var(--blocking); stroke-width: 1.3 }
.no-standing { fill: var(--danger-ink); fill-opacity: 0.2; stroke: var(--danger-ink); stroke-width: 0.7 }

.track { fill: none; stroke: var(--roll-ink); stroke-width: 0.7; stroke-dasharray: 1.6 1.2; pointer-events: none }

.bump path { fill: var(--danger-ink); stroke: var(--floor); stroke-width: 0.6; animation: bump 350ms ease-out }

@keyframes bump {
  from { transform: scale(0.2) }
  50% { transform: scale(1.5) }
}

@media (prefers-reduced-motion: reduce) {
  .bump path { animation: none }
}
