figure { margin: 0; padding-top: 14px; border-top: 1px solid var(--border) }
figcaption { display: flex; flex-wrap: wrap; gap: 4px 16px; margin: 0 0 10px; color: inherit; font-size: inherit }
figcaption strong { margin-right: auto }
figure > p { margin: 10px 0 0; color: var(--muted-foreground); font-size: 0.85rem }

.now { --bar: color-mix(in oklab, var(--input) 55%, var(--card)) }
.proposed { --bar: var(--chart-1) }
.key { display: flex; gap: 6px; align-items: center; color: var(--muted-foreground) }
.key::before { content: ""; width: 11px; height: 11px; border-radius: 3px; background: var(--bar) }

dl { display: grid; grid-template-columns: fit-content(8rem) minmax(0, 1fr); gap: 8px 14px; align-items: center; margin: 0 }
dt { overflow: hidden; color: inherit; font-weight: 600; text-overflow: ellipsis; white-space: nowrap }
dd { margin: 0 }
dd > div { display: flex; flex-wrap: wrap; gap: 0 8px; align-items: center; font-size: 0.85rem }
i { width: calc(2px + var(--share) * 55%); height: 13px; border-radius: 0 4px 4px 0; background: var(--bar); transition: width 0.25s }
b { font-weight: 600 }
small { color: var(--muted-foreground); font-size: inherit }
