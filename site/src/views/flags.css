.flags { display: grid; gap: 0.35rem; margin: 0; padding: 0; list-style: none }

li {
  display: flex;
  gap: 0.55rem;
  margin: 0;
  padding: 0.5rem 0.75rem;
  border-radius: 8px;
  background: var(--bad-wash);
  overflow-wrap: anywhere;
}

b, li :global(svg) { color: var(--bad) }
li :global(svg) { flex: none; margin-top: 0.2em }
