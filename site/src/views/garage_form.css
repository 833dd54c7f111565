.doors { display: grid; gap: 0.3rem; margin: 0; padding: 0; list-style: none }
.doors li { margin: 0 }
