.summary { display: grid; gap: 0.75rem }
.summary header { justify-content: space-between }

.lists {
  display: grid;
  grid-template-columns: repeat(auto-fit, minmax(min(28rem, 100%), 1fr));
  gap: 1.25rem;
  align-items: start;
}

.list-editor {
  --code-min-height: 18rem;
  --code-max-height: 34rem;
  display: grid;
  grid-template-columns: minmax(0, 1fr);
  gap: 0.6rem;
  padding: 0.9rem;
  border: 1px solid var(--border);
  border-top: 4px solid var(--side);
  border-radius: var(--radius);
  background: var(--sheet);
}

header { display: flex; flex-wrap: wrap; gap: 0.4rem 0.6rem; align-items: center }
h2 { color: var(--side) }
select { width: auto; max-width: 13rem; margin-inline-start: auto; font-size: 0.85rem }

.remarks { margin: 0; padding: 0; list-style: none; color: var(--muted-foreground); overflow-wrap: anywhere }
.errors { color: var(--bad) }
