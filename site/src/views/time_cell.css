.time { min-width: 156px; padding: 8px 10px; border-left: 2px solid var(--card); background: var(--fill, none) }
.time[data-verdict="in_hours"] { --fill: color-mix(in oklab, var(--mark) 7%, var(--card)) }
.time.date-line { border-left: 2px dashed var(--date-line) }
.time:not([data-verdict]) { color: var(--muted-foreground) }

.entry { display: flex; gap: 2px; align-items: center; font-size: 1.15rem; font-variant-numeric: tabular-nums }

small { display: block; padding-left: 6px; color: var(--muted-foreground); white-space: nowrap }
.verdict { margin-left: 4px; color: var(--ink); font-weight: 600 }
.time:not([data-verdict]) .verdict { font-weight: 400 }
