.machine-name { font-weight: 600; text-align: start; overflow-wrap: anywhere }
.now, .rolled { font-variant-numeric: tabular-nums; white-space: nowrap }
.to-move { display: block; color: var(--roll-ink); line-height: 1.2; white-space: normal; overflow-wrap: anywhere }
.report :global(:is(td, th)) { padding-inline: 0.35rem }
.report :global(:is(td, th):last-child) { padding-inline-end: 0 }
.report :global(table) { width: 100%; min-width: 0 !important }
