.lane, .operator { pointer-events: none }

.path { fill: var(--hue); fill-opacity: 0.13 }
.standing-room { fill: var(--hue); fill-opacity: 0.06; stroke: var(--hue); stroke-opacity: 0.4; stroke-width: 0.35; stroke-dasharray: 1.6 1.2 }
.arrow { fill: none; stroke: var(--hue); stroke-opacity: 0.45; stroke-width: 0.5; stroke-linecap: round; stroke-linejoin: round }

.watched .path { fill-opacity: 0.26; stroke: var(--hue); stroke-width: 0.35 }
.watched .standing-room { fill-opacity: 0.13; stroke-opacity: 1 }
.watched .arrow { stroke-opacity: 1 }

.arms { fill: none; stroke: var(--skin); stroke-width: 2.6; stroke-linecap: round }
.shoulders { fill: var(--hue) }
.hair { fill: #5a3d28 }
.earmuffs { stroke: #f2c230; stroke-width: 1.5; stroke-linecap: round }
