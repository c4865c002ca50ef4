fieldset { display: grid; gap: 10px; min-width: 0; margin: 0; padding: 0; border: 0; outline: none }
legend { width: 100%; margin-bottom: 10px; padding: 0 0 4px; border-bottom: 1px solid var(--border); font-size: 1rem; font-weight: 600 }

.line { display: flex; flex-wrap: wrap; gap: 6px; align-items: center }
.line select, .line input { width: auto }
.line small { flex: 1 1 12rem; margin-left: 4px; color: var(--muted-foreground) }
.lead { width: 4rem }
.days { display: flex; flex-wrap: wrap; gap: 6px 16px }

.holiday { display: grid; grid-template-columns: minmax(0, 1fr) auto auto; gap: 6px 10px; align-items: center; padding: 8px; border-radius: 10px; background: var(--muted) }
.holiday .line { grid-column: 1 / -1 }
