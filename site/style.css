@import "stet/look";

@palette { color: #1f6f68; gray: warm }

:root {
  --radius: 7px;
  --font-size: 14px;
  --font-heading: "Rockwell", "Roboto Slab", "DejaVu Serif", Georgia, serif;

  /* The drawings' colors. */
  --paper: light-dark(#f1ebdf, #191816);
  --floor: light-dark(#fdfbf6, #262421);
  --grid: light-dark(#ebe5d8, #302d29);
  --outside: light-dark(#e0e4d2, #212720);
  --wall: light-dark(#4a443c, #7d766b);
  --ink: light-dark(#2b2722, #f1ece2);
  --halo: light-dark(#fffdf8d9, #191816d9);
  --outline: light-dark(#4a443c, #b9b1a3);
  --steel: light-dark(#dfe5e6, #5b6567);
  --skin: #d9a47c;
  --board: #eab25e;
  --board-edge: light-dark(#8a5a1c, #5c3a0e);
  --danger-ink: light-dark(#c9372c, #ff7a6b);
  --roll-ink: light-dark(#b86200, #ffb347);
  --clear-ink: light-dark(#24784a, #6fd39a);
}

[data-hue="0"] { --hue: light-dark(#1f63b8, #79b0f5) }
[data-hue="1"] { --hue: light-dark(#8a3fb0, #cf9bec) }
[data-hue="2"] { --hue: light-dark(#0f7d73, #5cd0c3) }
[data-hue="3"] { --hue: light-dark(#b3366f, #f291bc) }
[data-hue="4"] { --hue: light-dark(#5f7415, #b5cd5e) }
[data-hue="5"] { --hue: light-dark(#4f4fc4, #a5a5ff) }
[data-hue="6"] { --hue: light-dark(#85582f, #d6ab84) }

[data-blocking="rolls"] { --blocking: var(--roll-ink) }
[data-blocking="fixed"] { --blocking: var(--danger-ink) }

/* What each kind of thing is made of, which every drawing uses. */
[data-kind] { --fill: light-dark(#d9d6cf, #4a4742); --head: light-dark(#56968d, #3f8a80) }
[data-kind].machine { --fill: light-dark(#a9cfc7, #2c5650) }
[data-kind="workbench"], [data-kind="outfeed_table"], [data-kind="lumber_rack"], [data-kind="post"] {
  --fill: light-dark(#e6d5b8, #594a35);
}
[data-kind="tool_chest"] { --fill: light-dark(#e3aca3, #6b3a34) }
[data-kind="car"] { --fill: light-dark(#b7c7dd, #394a63) }

.app { display: grid; grid-template: auto minmax(0, 1fr) / minmax(0, 1fr); height: 100dvh }

.workspace { display: grid; grid-template: minmax(0, 1fr) / minmax(0, 1fr) 27rem }
.drawings { display: flex; flex-direction: column; min-width: 0; background: var(--paper) }
.toolbar { display: flex; align-items: center; gap: 0.5rem 1rem; padding: 0.6rem 1rem 0.2rem }
.sheet { position: relative; flex: 1; min-height: 0 }

.panel { overflow-y: auto; border-inline-start: 1px solid var(--border) }
.panel section { display: grid; grid-template-columns: minmax(0, 1fr); gap: 0.55rem; padding: 0.9rem 1rem }
.panel section + section { border-top: 1px solid var(--border) }
.panel h2 { margin: 0; font-size: 1.05rem }
.panel p { margin: 0 }

/* A machine's name has a dot of its lane's color. */
.machine-name::before {
  content: "";
  display: inline-block;
  width: 0.65em;
  height: 0.65em;
  margin-inline-end: 0.4em;
  border-radius: 50%;
  background: var(--hue);
}

.panel [role="tablist"] { padding-inline: 1rem }
.panel [role="tabpanel"] { margin: 0; padding: 0 }

/* The forms in the panel. */
.panel .form { gap: 0.75rem }
.form .fields { display: grid; grid-template-columns: repeat(3, minmax(0, 1fr)); gap: 0.55rem 0.6rem }
.form :is(label, legend) { gap: 0.15rem; font-size: 0.92rem }
.form .name-field, .form .hint { grid-column: span 2 }
.form .hint { align-self: end; line-height: 1.25 }
.form .name-field + .switch { margin-top: 1.9rem; align-self: start }
.form .choices { display: flex; flex-wrap: wrap; gap: 0.55rem 1.2rem }
.form fieldset { margin: 0; padding: 0; border: 0 }
.form legend { margin-bottom: 0.15rem; padding: 0; font-weight: 500 }

/* In a narrow or a short window, and on paper, the page is one column that scrolls. */
@media (width < 62rem), (height < 32rem), print {
  .app, .workspace { display: block; height: auto }
  .sheet { flex: none; height: min(74vw, 78dvh) }
  .panel { overflow: visible; border-inline-start: 0; border-top: 1px solid var(--border) }
}

@media (width < 40rem) {
  .toolbar { flex-wrap: wrap; justify-content: space-between }
  .sheet { height: min(82vw, 78dvh) }
  .panel section { padding-inline: 0.75rem }
}

@media print {
  .sheet { height: 10cm }
  .toolbar, .panel [role="tablist"], button:not(table button, .link) { display: none !important }
  .panel section { break-inside: avoid }
}
