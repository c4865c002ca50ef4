.outlook { padding: 8px 16px 6px 12px; cursor: pointer }
.slivers { display: flex; height: 16px; min-width: 124px; margin-bottom: 6px; overflow: hidden; border-radius: 4px }
i { flex: 1; background: var(--mark, var(--accent)) }
i[data-verdict="in_hours"] { background: color-mix(in oklab, var(--mark) 45%, var(--card)) }
small { display: block; color: var(--muted-foreground); white-space: nowrap }
.urgent { color: var(--destructive); font-weight: 600 }

@media (width < 640px) {
  .outlook { display: grid; align-content: center; width: auto; height: auto; padding-block: 10px; border: 0 }
}
