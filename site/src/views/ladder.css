.ladder { margin: 0; padding: 0; list-style: none }

li {
  --rung: var(--clear-ink);
  display: grid;
  grid-template-columns: 8.6em minmax(0, 1fr);
  align-items: baseline;
  gap: 0.5rem;
  margin: 0 0 2px;
  padding: 0.35rem 0.6rem;
  border-inline-start: 4px solid var(--rung);
  background: color-mix(in srgb, var(--rung) 8%, transparent);
}
li.rolls { --rung: var(--roll-ink) }
li.end-of-ladder { --rung: var(--danger-ink) }

.up-to { justify-self: start; color: inherit; font-weight: 700; white-space: nowrap }
.what { overflow-wrap: anywhere }
button.small { display: flex; margin-top: 0.3rem }
.find-spot { justify-self: start }
