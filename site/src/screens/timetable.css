.week { display: grid; gap: 0.6rem }

.day {
  display: grid;
  align-content: start;
  gap: 0.5rem;
  padding: 0.5rem;
  border-radius: calc(var(--radius) * 1.5);
  background: var(--muted);
}
.day[aria-current] { background: var(--blue-wash) }
.day h2, .day > small { margin: 0.25rem 0.3rem }
.day h2 { font-size: 1.15rem }
.day header { margin: 0 }
.day button { padding-inline: 0.45rem; background: var(--card) }

.session {
  display: grid;
  justify-items: start;
  gap: 0.4rem;
  margin: 0;
  padding: 0.65rem;
  border: 1px solid var(--border);
  border-radius: var(--radius);
  background: var(--card);
  color: inherit;
  overflow-wrap: anywhere;
  text-decoration: none;
}
.session:hover { border-color: var(--blue) }
.session small { color: var(--muted-foreground) }
.top { display: flex; flex-wrap: wrap; align-items: center; justify-content: space-between; gap: 0.2rem; width: 100% }

@media (min-width: 62rem) {
  .week { grid-auto-columns: minmax(0, 1fr); grid-auto-flow: column; min-height: 26rem }
}
