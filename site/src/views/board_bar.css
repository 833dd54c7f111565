.board-bar { display: flex; flex: 1; align-items: center; gap: 0.6rem; min-width: 0 }
select { flex: none; width: auto }
input[type="range"] { flex: 1; min-width: 3rem; max-width: 22rem; accent-color: var(--roll-ink) }
.board-length { flex: none; min-width: 4.6em; font-size: 1.1rem; font-variant-numeric: tabular-nums; white-space: nowrap }

@media (width < 40rem) {
  .board-bar { flex-basis: 100%; gap: 0.4rem; order: 1 }
  select { width: 7.6rem }
  .board-length { font-size: 1rem }
}
