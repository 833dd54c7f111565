.feed-panel { border-top: 1px solid var(--border); background: var(--background) }

.no-machine { margin: 0; padding: 1.2rem; text-align: center }

.summary { display: flex; align-items: center; gap: 0.5rem; min-height: 3.4rem; padding: 0.3rem 1rem }
.summary p { flex: 1; margin: 0; font-size: 1.02rem; line-height: 1.25 }
.summary b { color: var(--hue) }
.summary button { flex: none }
.summary .roll { background: var(--warning-soft); color: var(--warning); border: 1px solid currentColor }

.mark { flex: none; width: 1.4rem; height: 1.4rem }
.mark.success { color: var(--clear-ink) }
.mark.warning { color: var(--roll-ink) }
.mark.danger { color: var(--danger-ink) }

@media (width < 40rem) {
  .summary { flex-wrap: wrap; justify-content: end; padding-block: 0.6rem }
  .summary p { flex-basis: calc(100% - 2rem) }
}
