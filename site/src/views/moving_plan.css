.plan { display: grid; grid-template-columns: minmax(0, 1fr); gap: 1.25rem; align-items: start }

@media screen and (width >= 56rem) {
  .plan { grid-template-columns: 19rem minmax(0, 1fr) }
}

h3 { font-size: 1.1rem; overflow-wrap: anywhere }

.survivors { padding: 0.8rem 1rem; border: 1px solid var(--old); border-radius: var(--radius); background: var(--old-wash) }
.survivors h3 { color: var(--old) }
ul { margin: 0.35rem 0 0; padding-inline-start: 1.1rem; overflow-wrap: anywhere }
li { margin: 0 }

.held-back { border-color: var(--bad); background: var(--bad-wash) }
.held-back p { margin: 0 }

.agenda { margin: 0; padding-top: 1.25rem; list-style: none }

.entry {
  --tone: var(--muted-foreground);
  display: grid;
  grid-template-columns: 7.5rem 2rem minmax(0, 1fr);
  gap: 0 0.9rem;
  break-inside: avoid;
}

.switch, .check { --tone: var(--new) }
.retire { --tone: var(--old) }

.when { display: grid; align-content: start; padding-top: 0.3rem; text-align: end }
.when small { color: var(--muted-foreground) }

.marker { background: linear-gradient(var(--border), var(--border)) center / 2px 100% no-repeat }
.entry:last-child .marker { background: none }

.marker :global(svg) {
  display: block;
  box-sizing: border-box;
  width: 2rem;
  height: 2rem;
  padding: 0.45rem;
  border-radius: 50%;
  background: var(--tone);
  color: var(--sheet);
  print-color-adjust: exact;
}

.what { padding: 0.25rem 0 1.5rem }
.what p { margin: 0.2rem 0 0; color: var(--muted-foreground) }
.what ul { font: 0.92em / 1.6 var(--mono) }

@media (width < 40rem) {
  .entry { grid-template-columns: 2rem minmax(0, 1fr) }
  .marker { grid-area: 1 / 1 / 3 / 2 }
  .when { display: flex; flex-wrap: wrap; gap: 0 0.5rem; align-items: baseline }
}

@media print { .late { display: none } }
