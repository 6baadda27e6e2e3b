.settings { display: grid; grid-template-columns: minmax(0, 1fr); gap: 0.9rem }
.settings > small { margin-top: -0.5rem }
small button { font-size: inherit }

@media print { .settings { display: none } }
