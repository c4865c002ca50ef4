.entry { display: flex; gap: 2px; align-items: center }

/* It keeps its room when there's no end, so that the row's height doesn't change from week to week. */
.until { min-height: 1lh; padding-left: 6px; color: var(--muted-foreground); font-size: 0.875rem; font-variant-numeric: tabular-nums; white-space: nowrap }

small { display: block; padding-left: 6px; color: var(--muted-foreground); white-space: nowrap }
small .link { font-size: inherit; font-weight: 600 }
small > :nth-child(2) { margin-left: 4px }
.verdict { color: var(--ink); font-weight: 400 }
:global([data-verdict]) .verdict { font-weight: 600 }
