.plans { display: grid; grid-template-columns: repeat(auto-fit, minmax(9rem, 1fr)); gap: 8px }
.plan { display: block; padding: 8px 12px; border: 1px solid var(--border); border-radius: 10px; text-align: start }
.plan strong { display: block }
.plan small { color: var(--muted-foreground) }
.plan:hover { border-color: var(--input) }
.plan[aria-pressed="true"] { border-color: var(--primary); background: var(--selected); box-shadow: 0 0 0 1px var(--primary) }

.offer header { display: flex; flex-wrap: wrap; gap: 8px; align-items: center; justify-content: space-between; margin-bottom: 8px }
.offer p, .verdict { margin: 0; font-size: 1.05rem }

.moved { margin: 0; color: var(--muted-foreground) }

.turns { display: grid; grid-template-columns: repeat(auto-fit, minmax(11.5rem, 1fr)); gap: 12px; margin: 0; padding: 0; list-style: none }
.turn { display: grid; gap: 2px; max-width: 22rem; margin: 0 }
.turn small { color: var(--muted-foreground) }
.turn div { display: flex; gap: 8px; justify-content: space-between; padding: 3px 8px; border-left: 3px solid var(--mark, var(--border)); border-radius: 3px; background: var(--fill, none) }
.turn span { overflow: hidden; text-overflow: ellipsis; white-space: nowrap }
.turn b { color: var(--ink); font-weight: 600; font-variant-numeric: tabular-nums; white-space: nowrap }
