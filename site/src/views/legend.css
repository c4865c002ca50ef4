.legend { display: flex; flex-wrap: wrap; gap: 4px 16px; justify-content: end; margin: 0; padding: 0; list-style: none }
.legend li { display: flex; gap: 6px; align-items: center; margin: 0; color: var(--muted-foreground); font-size: 0.8rem }
.legend li::before { content: ""; width: 11px; height: 11px; border-radius: 3px; background: var(--mark) }
.legend [data-verdict="in_hours"]::before { background: color-mix(in oklab, var(--mark) 45%, var(--card)) }
.legend .moved::before { height: 4px; border-radius: 1px; background: var(--foreground) }
