svg { display: block; width: 100%; height: 100%; cursor: ew-resize; touch-action: pan-y; user-select: none }

.outside { fill: var(--outside) }
.floor { fill: var(--floor) }
.shadow { fill: #000; fill-opacity: 0.1 }
.marking { fill: var(--hue); fill-opacity: 0.14 }
.marking.watched { fill-opacity: 0.32 }

.solid { --color: var(--fill); stroke: var(--outline); stroke-opacity: 0.55; stroke-width: 0.25; stroke-linejoin: round }
.solid[data-kind] { cursor: pointer }
.solid[data-blocking] { stroke: var(--blocking); stroke-opacity: 1; stroke-width: 0.7 }
.solid.hung { opacity: 0.3 }
.top { fill: var(--color) }
.side { fill: color-mix(in srgb, var(--color) 88%, black) }
.end { fill: color-mix(in srgb, var(--color) 75%, black) }

[data-paint="head"].solid { --color: var(--head) }
[data-paint="dark"].solid { --color: #4a443c }
[data-paint="steel"].solid { --color: var(--steel) }
[data-paint="wood"].solid { --color: var(--board); stroke: var(--board-edge); stroke-opacity: 1 }
[data-paint="shirt"].solid { --color: var(--hue) }
[data-paint="skin"].solid { --color: var(--skin) }
[data-paint="wall"].solid { --color: light-dark(#f7f2e8, #3c3934); stroke: none }
[data-paint="wall"] .top { fill: var(--wall) }

.turner { position: absolute; inset: auto 1rem 0.5rem auto; display: flex; align-items: center; gap: 0.5rem }
.turner input { width: 8rem }
