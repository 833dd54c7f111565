.machine-name { font-weight: 600; text-align: start; overflow-wrap: anywhere }
.now, .rolled { font-variant-numeric: tabular-nums; white-space: normal }
.to-move { display: block; color: var(--roll-ink); line-height: 1.2; white-space: normal; overflow-wrap: anywhere }
.rolled-out, .awaited { display: block; line-height: 1.2; white-space: normal }
.rolled-out { color: var(--roll-ink); font-weight: 600; text-wrap: balance }
.report :global(:is(td, th)) { padding-inline: 0.35rem }
.report :global(:is(td, th):last-child) { padding-inline: 0.5rem 0 }
.report :global(table) { width: 100%; min-width: 0 !important }

/* The columns' widths in pixels would leave a phone too little for the names. */
@media (width < 40rem) {
  .report :global(table) { font-size: 0.93rem }
  .report :global(:is(col, th)) { width: 20% !important }
  .report :global(:is(col, th):nth-child(2)) { width: 24% !important }
  .report :global(:is(col, th):nth-child(odd)) { width: 28% !important }
}
