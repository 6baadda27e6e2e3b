@import "stet/look";

@palette { color: #0f6b66; gray: warm }

/* The old host is always amber, like a cardboard box, and the new one is always teal. */
:root {
  --radius: 10px;
  --font-heading: "Iowan Old Style", "Palatino Linotype", Charter, Georgia, serif;
  --mono: ui-monospace, "SF Mono", Menlo, Consolas, "DejaVu Sans Mono", monospace;
  --paper: light-dark(#f7f3ea, #161513);
  --sheet: light-dark(#fffefb, #201f1c);
  --old: light-dark(#9a5609, #f0b25f);
  --old-wash: light-dark(#fbefd9, #382a15);
  --new: light-dark(#0f6b66, #63d0c5);
  --new-wash: light-dark(#ddf1ed, #14332f);
  --bad: light-dark(#b3261e, #ff9a90);
  --bad-wash: light-dark(#fdeae7, #3d1d1a);
}

html, body { background: var(--paper) }

h1, h2, h3 { font-family: var(--font-heading); margin: 0 }
h2 { font-size: 1.3rem }
.alert { margin: 0 }

.page {
  max-width: 78rem;
  margin-inline: auto;
  padding: 1.5rem clamp(0.75rem, 3vw, 2rem) 4rem;
}

.side-leaving { --side: var(--old); --side-wash: var(--old-wash) }
.side-arriving { --side: var(--new); --side-wash: var(--new-wash) }

[role="tablist"] { margin-bottom: 1.25rem; overflow-x: auto }
[role="tab"] { font-size: 1rem }
[role="tabpanel"] { display: grid; grid-template-columns: minmax(0, 1fr); gap: 1.25rem; padding: 0 }

.sheet {
  padding: 1rem;
  border: 1px solid var(--border);
  border-radius: var(--radius);
  background: var(--sheet);
}

.sheet :is(tr, th) { --row-background: var(--sheet); background: var(--sheet) }

.mono { font-family: var(--mono); font-size: 0.92em }
td.mono::before { font-family: var(--font-sans) }
td.wrap { overflow-wrap: anywhere }

@media (width < 30rem) {
  [role="tablist"] { gap: 0.7rem }
  [role="tab"] { gap: 0.2rem; font-size: 0.8rem }
}

@media print {
  html, body { background: none }
  [role="tablist"], .screen-only { display: none }
}
