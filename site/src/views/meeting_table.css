.meetings { border: 0; border-top: 1px solid var(--border); border-radius: 0 }
.meetings :global(table) { width: 100%; table-layout: auto }

th { text-align: start }
th strong { display: block; color: var(--foreground); font-size: 1rem; font-weight: 600 }
th small { display: flex; gap: 4px; align-items: center; color: var(--muted-foreground); font-weight: 400 }
.corner, .office, .meeting th { padding: 10px 16px }
.corner:first-child { width: 190px }

.new-meeting th, .new-meeting td { padding: 8px 10px; background: var(--muted) }
.new-meeting th input { width: 100%; font-weight: 400 }

.meeting th { max-width: 260px; cursor: pointer }
.name { display: block; max-width: 100%; min-height: 0; padding: 0; overflow: hidden; background: none; color: var(--foreground); font-size: 1rem; font-weight: 600; text-overflow: ellipsis; white-space: nowrap }
.selected th { background: var(--selected); box-shadow: inset 4px 0 var(--primary) }

.office .name { display: flex; gap: 6px; align-items: center; max-width: 14rem }
.office .name strong { overflow: hidden; text-overflow: ellipsis }
.office .name :global(svg) { flex: none; width: 13px; color: var(--muted-foreground) }
.office .name:hover strong { text-decoration: underline }
