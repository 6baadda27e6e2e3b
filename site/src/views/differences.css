.differences { display: grid; grid-template-columns: minmax(0, 1fr); gap: 1.5rem; align-items: start }

aside { display: grid; gap: 0.75rem }

@media (width >= 62rem) {
  .differences { grid-template-columns: minmax(0, 1fr) 21rem }
  aside { position: sticky; top: 1rem; order: 1; max-height: calc(100dvh - 2rem); overflow: auto }
}

.progress { display: grid; gap: 0.5rem }
progress { width: 100% }

/* It appears with the last decision, wherever in the list that was made. */
footer {
  position: sticky;
  bottom: 0;
  display: flex;
  flex-wrap: wrap;
  gap: 0.5rem;
  justify-content: center;
  padding: 1.5rem 0 1rem;
  background: linear-gradient(transparent, var(--paper) 35%);
}

.keep-mail { display: flex; flex-wrap: wrap; gap: 0.5rem 1rem; align-items: center; margin-bottom: 1.5rem }
.keep-mail p { flex: 1 1 16rem; margin: 0 }
.keep-mail button[aria-pressed="true"] { background: var(--primary); color: var(--primary-foreground) }

.group > header button { border: 1px solid var(--muted-foreground); background: var(--sheet) }
.group > header button:hover { background: var(--new-wash) }

.group + .group { margin-top: 2rem }
.group > header { display: flex; flex-wrap: wrap; gap: 0.25rem 1rem; align-items: end; justify-content: space-between }
