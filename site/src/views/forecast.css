.forecast {
  display: grid;
  grid-template-columns: repeat(auto-fit, minmax(min(17rem, 100%), 1fr));
  gap: 0.6rem;
  margin: 0;
  padding: 0;
  list-style: none;
}

.journey {
  --tone: var(--new);
  display: grid;
  gap: 0.4rem;
  margin: 0;
  padding: 0.7rem 0.8rem;
  border: 1px solid var(--border);
  border-radius: var(--radius);
  background: var(--sheet);
}

/* A website is expected to move, but mail that moves deserves a second look. */
.stays { --tone: var(--muted-foreground) }
.mail.moves { --tone: var(--old); border-color: var(--old); background: var(--old-wash) }
.breaks { --tone: var(--bad); border-color: var(--bad); background: var(--bad-wash) }

.who, .trip { display: flex; gap: 0.45rem; align-items: center }
.who :global(svg) { flex: none; color: var(--tone) }
b, .from, .to { min-width: 0; overflow-wrap: anywhere }
.fate { margin-inline-start: auto; color: var(--tone); font-weight: 700 }

.trip { font: 0.8rem var(--mono) }
.from { color: var(--old) }
.to { color: var(--new) }
.breaks .to { color: var(--bad) }

.road { position: relative; flex: 1 0 1rem; border-top: 2px dotted var(--tone) }

.road::after {
  content: "";
  position: absolute;
  top: -5px;
  right: -4px;
  border: 4px solid transparent;
  border-left: 6px solid var(--tone);
}
