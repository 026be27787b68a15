.arcs { text-align: center }
.arcs svg { display: block; max-width: 100%; height: auto; margin-inline: auto }
.arcs path { fill: none; opacity: 0.55; stroke: var(--blue); stroke-width: 2 }
.arcs rect { fill: var(--blue) }
.arcs text { fill: var(--card); font-weight: 600; text-anchor: middle }

.unit { display: flex; flex: 1; align-items: center; gap: 0.5rem }
.unit > div { display: grid; flex: 1; overflow-wrap: anywhere }
