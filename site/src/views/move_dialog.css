.move { width: min(50rem, 100vw - 32px); max-width: none }
h2 { overflow-wrap: anywhere }

.dates { display: flex; flex-wrap: wrap; gap: 8px 12px; align-items: end; margin-bottom: 12px }
.dates label { flex: 1 1 7rem; min-width: 0; max-width: 13rem; margin: 0 }
.dates select { width: 100%; min-width: 0 }
.dates small { padding-bottom: 8px; color: var(--muted-foreground) }

.offer { margin-bottom: 12px; padding-left: 12px; border-left: 4px solid var(--mark) }
.offer p { margin: 0 }

.cells { display: grid; grid-template-columns: repeat(auto-fill, minmax(8.6rem, 1fr)); gap: 4px }
.cell { padding: 8px 6px; border-radius: 6px; background: var(--fill, var(--muted)) }
.cell strong { display: block; margin-bottom: 4px; padding-left: 6px; overflow: hidden; font-weight: 600; text-overflow: ellipsis; white-space: nowrap }
.cell :global(input) { border-color: var(--input); background: var(--card) }
.cell :global(.until) { margin-top: 4px; font-variant-numeric: normal }
.cell :global(small .verdict) { margin-left: 0 }

/* It keeps its room, so that the click that ends an entry lands where it was aimed. */
.outcome { min-height: 3em; margin-top: 12px }
.outcome p { margin: 0 }

footer { flex-wrap: wrap }
footer .danger { margin-right: auto }
