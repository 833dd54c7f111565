[role="group"] { display: grid; grid-template-columns: 1fr 1fr; white-space: nowrap }
small { grid-column: 1 / -1; padding: 0.4rem 0.5rem 0.15rem }
.thumbnail { flex: none; width: 2.1rem; height: 1.6rem }
