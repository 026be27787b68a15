.units { display: flex; flex-wrap: wrap; gap: 3px; padding-block: 0.2rem }
.repeated .mark { border: 0; background: var(--blue-wash); color: var(--blue) }
.missed .mark { border: 0; background: var(--red-wash); color: var(--red) }
.choice { display: flex; flex-wrap: wrap; align-items: center; gap: 0.5rem }
.choice button { margin-inline-start: auto }
