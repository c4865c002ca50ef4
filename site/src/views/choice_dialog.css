.choice { width: min(36rem, 100vw - 32px) }
.options { display: grid; grid-template-columns: repeat(auto-fit, minmax(13rem, 1fr)); gap: 12px }
.option { padding: 12px; border: 1px solid var(--border); border-radius: 10px }
.option button { width: 100% }
ul { margin: 8px 0 0; padding: 0; list-style: none; font-variant-numeric: tabular-nums }
li { display: flex; justify-content: space-between; padding: 2px 4px }
li span { color: var(--muted-foreground) }
footer { flex-wrap: wrap }
