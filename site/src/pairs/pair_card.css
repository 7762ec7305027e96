.pair {
  --face: 2.5rem;
  display: flex;
  flex-direction: column;
  gap: 0.6rem;
  padding: 1rem 1.1rem;
  border: 1px solid var(--line);
  border-radius: 14px;
  background: var(--sheet);
  box-shadow: var(--lift);
  overflow-wrap: anywhere;
}

header { display: flex; flex-wrap: wrap; justify-content: space-between; gap: 0.4rem; margin-bottom: 0.2rem }
h3 { width: 100%; font-size: 1.1rem }

.member { display: grid; grid-template-columns: auto 6rem 1fr auto; align-items: center; gap: 0.65rem }
.who { display: grid; line-height: 1.25 }
.who small { display: flex; align-items: center; gap: 0.2rem; color: var(--muted-foreground) }
.who .anchor { color: var(--good); font-weight: 600 }

.notes {
  display: grid;
  gap: 0.25rem;
  margin: 0.2rem 0 0;
  padding: 0.7rem 0 0;
  border-top: 1px dashed var(--line);
  color: var(--muted-foreground);
  font-size: 0.85rem;
}

.notes li { display: flex; gap: 0.5rem; margin: 0 }
.notes :global(svg) { flex: none; margin-top: 0.2em }
.spreads { color: var(--good); font-weight: 600 }
.pair :global(.notice) { font-size: 0.85rem }
