.difference {
  display: grid;
  gap: 0.6rem;
  margin-top: 0.75rem;
  padding: 0.9rem 1rem;
  border: 1px solid var(--border);
  border-inline-start: 4px solid var(--new);
  border-radius: var(--radius);
  background: var(--sheet);
}

.open { border-inline-start-color: var(--old); box-shadow: 0 2px 8px rgb(60 40 0 / 7%) }

header { display: flex; flex-wrap: wrap; gap: 0.25rem 0.6rem; align-items: center }
h3 { font: 700 1rem var(--mono); overflow-wrap: anywhere }
p { margin: 0; overflow-wrap: anywhere }

.verdict { margin-inline-start: auto; color: var(--new); font-weight: 600 }
.open .verdict { color: var(--old) }

details { margin: 0; padding: 0; border: 0 }
details > :global(.comparison) { margin-top: 0.4rem }
summary { padding: 0; color: var(--muted-foreground); font-weight: 400 }

.copied { padding: 0.5rem 0.75rem; border: 1px dashed var(--new); border-radius: 8px }
.copied ul { margin: 0.25rem 0 0; padding: 0; list-style: none; font-family: var(--mono) }
.copied li { margin: 0; font-size: 0.95em; overflow-wrap: anywhere }

button[aria-pressed="true"] { background: var(--primary); color: var(--primary-foreground) }
