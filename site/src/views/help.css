.help { width: min(36rem, 92vw) }
h2, h3, p, ul { margin: 0 }
h3 { margin-top: 0.9rem }
ul { display: grid; gap: 0.4rem; margin-block: 0.5rem; padding-inline-start: 1.1rem }
