.masthead {
  display: flex;
  flex-wrap: wrap;
  gap: 1rem 2rem;
  align-items: end;
  justify-content: space-between;
  margin-bottom: 1.25rem;
}

h1 {
  display: flex;
  gap: 0.6rem;
  align-items: center;
  font-size: clamp(1.45rem, 4vw, 2rem);
}

h1 :global(svg) { width: 1em; height: 1em; color: var(--new) }

.job { display: flex; flex: 0 1 30rem; flex-wrap: wrap; gap: 0.5rem; align-items: end }
.job label { flex: 1 1 9rem }
.job input { font-family: var(--mono) }

@media print { .job { display: none } }
