.sheet { width: min(34rem, 100vw); max-width: none; padding-bottom: 0 }
form { display: flex; flex-direction: column; gap: 22px; max-width: none; min-height: 100% }
h2 { margin: 0; overflow-wrap: anywhere }

.removal { display: flex; gap: 8px; align-items: center }
.removal button { flex: none }
.removal small { color: var(--muted-foreground) }

footer { position: sticky; bottom: 0; align-items: center; justify-content: end; margin: auto 0 0; padding: 12px 0; border-top: 1px solid var(--border); background: var(--popover) }
footer p { flex: 1 1 12rem; margin: 0 }
