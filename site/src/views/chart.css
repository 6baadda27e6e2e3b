.chart {
  display: grid;
  grid-template-columns: fit-content(14rem) minmax(0, 1fr) auto;
  column-gap: 1.25rem;
  margin: 0;
  print-color-adjust: exact;
}

.lane { display: grid; grid-column: 1 / -1; grid-template-columns: subgrid; align-items: center }
.name { font: 0.85rem var(--mono); overflow-wrap: anywhere }
.new .name, .new .ends { color: var(--new); font-weight: 700 }
.ends { display: flex; gap: 0.35rem; align-items: center; font-size: 0.85rem; white-space: nowrap }
.ends b { color: var(--old) }

.track { position: relative; grid-column: 2; height: 2rem }
.axis .track { height: 1.4rem }
.tick, .rule, .bar { position: absolute }

.tick { translate: -50%; color: var(--muted-foreground); font-size: 0.75rem; white-space: nowrap }
.tick.at-switch { color: var(--foreground); font-weight: 700 }
.rule { inset-block: 0; border-left: 1px solid var(--border) }
.rule.at-switch { z-index: 1; translate: -1px; border-left: 2px solid var(--foreground) }

/* Five minutes is too thin to see in a plan of three days, so a bar has a least width. */
.bar { inset-block: 0.5rem; min-width: 2px }
.bar:last-child { border-radius: 0 4px 4px 0 }

.serving { background: light-dark(#dd9a3c, #c98a34) }
.lingering { background: repeating-linear-gradient(135deg, #dd9a3c 0 3px, var(--old-wash) 3px 7px) }
.margin { background: light-dark(#b9b3a7, #6d685e) }
.arriving { background: repeating-linear-gradient(135deg, var(--new) 0 3px, var(--new-wash) 3px 7px) }
.settled { background: var(--new) }

figcaption {
  display: flex;
  flex-wrap: wrap;
  grid-column: 1 / -1;
  gap: 0.25rem 1.1rem;
  margin-top: 0.75rem;
  color: var(--muted-foreground);
  font-size: 0.8rem;
}

.swatch { display: inline-block; width: 1.1rem; height: 0.65rem; margin-inline-end: 0.35rem; border-radius: 2px }

@media (width < 44rem) {
  .chart { grid-template-columns: minmax(0, 1fr) auto; column-gap: 0.5rem }
  .track { grid-area: 2 / 1 / 3 / 3; margin-inline: 0.75rem }
  .axis .track { grid-row: 1 }
  .tick:nth-child(even):not(.at-switch), .tick:has(+ .at-switch), .at-switch + .tick { visibility: hidden }
}
