ul { margin: 0 -0.4rem; padding: 0; list-style: none }
li { display: flex; justify-content: space-between; gap: 1rem; margin: 0; padding: 0.25rem 0.4rem; border-radius: var(--radius) }
li:is(:hover, :focus) { background: var(--secondary) }
li b { white-space: nowrap }
.pair { overflow-wrap: anywhere }

.swatch {
  display: inline-block;
  width: 2em;
  height: 0.75em;
  margin-inline-start: 0.5em;
  background: repeating-linear-gradient(135deg, var(--ink) 0 1.5px, transparent 1.5px 5px);
  opacity: 0.7;
}

.hatch { stroke: var(--ink); stroke-opacity: 0.7; stroke-width: 0.6 }
.patches { fill: url(#hatch); pointer-events: none }
.patches.pointed { fill: #ffd92e; filter: drop-shadow(0 0 2px var(--roll-ink)) }
