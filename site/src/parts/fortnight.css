.chart { display: grid; grid-template-columns: 2.3rem repeat(14, minmax(0, 1fr)); gap: 2px }
.day { display: grid; grid-template-rows: 2.4rem 14rem }
.day small { display: grid; align-content: start; color: var(--muted-foreground); font-size: 0.7rem; text-align: center }
.day b { color: var(--foreground); font-size: 0.8rem }

.axis, .hours { position: relative }
.axis span { position: absolute; color: var(--muted-foreground); font-size: 0.7rem; translate: 0 -50% }
.hours { border-radius: 5px; background: color-mix(in srgb, var(--muted) 70%, transparent) }
.hours > * { position: absolute; inset-inline: 0; border-radius: 5px; print-color-adjust: exact }

.shift { background: var(--blue-wash) }
.away {
  display: grid;
  inset: 0;
  place-items: center;
  overflow: hidden;
  background: repeating-linear-gradient(135deg, var(--border) 0 1px, transparent 1px 6px);
  color: var(--muted-foreground);
  writing-mode: vertical-rl;
}
.block {
  display: grid;
  place-content: center;
  min-height: 1rem;
  overflow: hidden;
  font-size: 0.75rem;
  font-weight: 600;
  text-decoration: none;
}
.is-own { background: var(--blue); color: var(--card) }
.is-booked { border: 2px solid; background: var(--green-wash); color: var(--green) }
.is-suggested { border: 2px dashed; background: var(--amber-wash); color: var(--amber) }

.key { --gap: 0.3rem 1.1rem; color: var(--muted-foreground); font-size: 0.8rem }
.key span { display: flex; align-items: center; gap: 0.4rem }
.key i { width: 1rem; height: 1rem; border-radius: 4px }
