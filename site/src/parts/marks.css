.strip { display: flex; flex-wrap: wrap; gap: 3px }

.legend {
  display: flex;
  flex-wrap: wrap;
  gap: 0.4rem 1.1rem;
  padding: 0;
  color: var(--muted-foreground);
  font-size: 0.8rem;
  list-style: none;
}
.legend li { display: flex; align-items: center; gap: 0.4rem; margin: 0 }
.legend .mark { width: 1rem; height: 1rem; border-radius: 4px }
