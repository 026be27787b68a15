.entry {
  display: flex;
  flex-wrap: wrap;
  align-items: center;
  gap: 0.5rem;
  padding: 0.6rem;
  border: 1px solid var(--border);
  border-radius: var(--radius);
}
.entry input { width: auto }
.entry :global(.weekdays) { width: 100% }
.remove { margin-inline-start: auto }
