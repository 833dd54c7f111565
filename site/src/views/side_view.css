svg { display: block; width: 100%; height: clamp(9rem, 23dvh, 15rem); background: var(--paper) }

.ground { fill: var(--outside); stroke: var(--wall); stroke-width: 0.7 }
.room { fill: var(--floor) }
.wall { fill: var(--wall) }
.door { fill: var(--steel); stroke: var(--wall); stroke-width: 0.5 }
.path { fill: var(--hue); fill-opacity: 0.25 }

.profile rect { stroke: var(--blocking, var(--outline)); stroke-width: 0.5 }
.profile[data-blocking] rect { stroke-width: 1.1 }
.body { fill: var(--fill) }
.head { fill: var(--head) }
.profile .top { fill: var(--outline); fill-opacity: 0.25; stroke: none }
.wheel { fill: var(--ink); stroke: var(--floor); stroke-width: 0.5 }
.aside { fill: var(--fill); stroke: var(--outline); stroke-width: 0.5; opacity: 0.3 }

.cutter { fill: var(--steel); stroke: var(--danger-ink); stroke-width: 0.6 }
.clear { fill: none; stroke: var(--hue); stroke-width: 0.45 }

.person { fill: none; stroke-linecap: round; stroke-linejoin: round }
.person.crowded { --hue: var(--danger-ink); opacity: 0.5 }
.legs { stroke: var(--wall); stroke-width: 5 }
.torso { stroke: var(--hue); stroke-width: 9.5 }
.arm { stroke: var(--skin); stroke-width: 3 }
.face { fill: var(--skin) }
.earmuff { fill: #f2c230; stroke: #f2c230; stroke-width: 1.1 }

@media (width < 40rem) {
  svg { height: 8rem }
}
