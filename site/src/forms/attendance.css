.sheet { max-width: 46rem }
.sheet h2 .badge { font-family: var(--font-sans); vertical-align: middle }
.roll { display: grid; grid-template-columns: repeat(auto-fill, minmax(13rem, 1fr)); gap: 0.5rem; width: 100% }
.roll label { padding: 0.7rem 0.8rem; border-radius: var(--radius); background: var(--blue-wash); cursor: pointer }
.roll label.absent { background: var(--red-wash); color: var(--red) }
