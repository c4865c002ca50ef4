.findings { margin: 0; padding: 0; list-style: none; outline: none }
li { display: flex; flex-wrap: wrap; gap: 8px; align-items: center; margin: 0; padding: 10px 0; border-top: 1px solid var(--border) }
p { flex: 1 1 18rem; margin: 0; padding-left: 12px; border-left: 4px solid var(--mark, var(--input)) }
strong { display: block; font-weight: 600 }
p span { color: var(--muted-foreground) }
