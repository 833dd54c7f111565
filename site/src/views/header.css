header { display: flex; align-items: center; gap: 0.4rem 0.5rem; padding: 0.5rem 1rem; border-bottom: 1px solid var(--border) }
hgroup { display: flex; flex: 1; align-items: baseline; gap: 0.8rem; min-width: 0; margin: 0 }
h1 { margin: 0; font-size: 1.25rem; white-space: nowrap }
hgroup p { margin: 0; overflow: hidden; text-overflow: ellipsis; white-space: nowrap }

.logo { flex: none; width: 2rem; height: 2rem }
.blade { fill: var(--primary); stroke: var(--primary); stroke-width: 4; stroke-dasharray: 2.6 1.9 }
.plank { fill: var(--board); stroke: var(--board-edge) }

@media (width < 40rem) {
  header { gap: 0; padding-inline: 0.6rem 0.3rem }
  h1 { font-size: 1rem }
  hgroup p, .logo { display: none }
  .segmented button { padding-inline: 0.4rem }
}

@media print {
  hgroup p, .segmented { display: none }
}
