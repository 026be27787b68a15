.weekdays { display: flex; flex-wrap: wrap; gap: 0.25rem }
.weekdays [aria-pressed="true"] { background: var(--primary); color: var(--primary-foreground) }
