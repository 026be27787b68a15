.groups { display: grid; grid-template-columns: repeat(auto-fill, minmax(min(24rem, 100%), 1fr)); gap: 1rem }
.groups article { --gap: 0.75rem; overflow-wrap: anywhere }
.pace { display: flex; flex-wrap: wrap; gap: 3px }
.taught { border: 0; background: var(--blue); color: var(--card) }
.members { --gap: 0.35rem }
.members a {
  padding: 0.2rem 0.65rem;
  border-radius: 1rem;
  background: var(--muted);
  color: inherit;
  text-decoration: none;
}
.members a:hover { background: var(--blue-wash) }
