.teachers { display: grid; grid-template-columns: repeat(auto-fill, minmax(min(24rem, 100%), 1fr)); gap: 1rem; align-items: start }
.teachers article { --gap: 0.75rem; overflow-wrap: anywhere }
.teachers ul { display: grid; gap: 0.3rem; padding: 0; list-style: none }
.teachers li { margin: 0 }
.weeks { display: grid; grid-template-columns: 1fr 1fr; gap: 0.75rem; padding: 0.75rem; border-radius: var(--radius); background: var(--muted) }
.weeks div { display: grid; align-content: start; justify-items: start; gap: 0.15rem }
.weeks dt { color: var(--muted-foreground); font-size: 0.8rem; font-weight: 400 }
.weeks dd { margin: 0; font-weight: 600 }
