.comparison {
  display: grid;
  grid-template-columns: minmax(0, 1fr) auto minmax(0, 1fr);
  gap: 0.5rem;
}

.comparison > :global(svg) { align-self: center; color: var(--muted-foreground) }

.route { padding: 0.5rem 0.75rem 0.6rem; border-radius: 8px; background: var(--side-wash) }

.label {
  color: var(--side);
  font-size: 0.7rem;
  font-weight: 700;
  letter-spacing: 0.06em;
  text-transform: uppercase;
}

ol { display: grid; gap: 0.1rem; margin: 0; padding: 0; list-style: none }
li { margin: 0; overflow-wrap: anywhere }
code { padding: 0; background: none; font-family: var(--mono); font-size: 0.95em }

.step::before { content: "↳ "; color: var(--side) }
.end { font-style: italic }
.broken { color: var(--bad); font-weight: 600 }
.kind { color: var(--side); font-size: 0.75rem; font-weight: 700 }
.unmatched code { font-weight: 700 }

@media (width < 40rem) {
  .comparison { grid-template-columns: minmax(0, 1fr); gap: 0.25rem }
  .comparison > :global(svg) { display: none }
}
