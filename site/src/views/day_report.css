p { margin: 0; color: var(--muted-foreground) }

.hours { display: flex; padding: 3px 3px 3px 0; overflow-x: auto }
.names, .hour { display: grid; grid-auto-rows: 36px; gap: 4px; align-items: stretch; justify-content: stretch }
.names { position: sticky; left: 0; z-index: 3; flex: none; background: var(--card); align-items: center; max-width: 9rem; padding-right: 12px }
.names strong { overflow: hidden; font-weight: 600; text-overflow: ellipsis; white-space: nowrap }
small { align-self: center; color: var(--muted-foreground); text-align: start }

.hour { flex: 1 0 28px; grid-template-columns: minmax(0, 1fr); height: auto; padding: 0; border: 0; border-radius: 5px }
.hour:hover { z-index: 1; outline: 2px solid var(--input) }
.hour[aria-pressed="true"] { z-index: 2; outline: 2px solid var(--foreground) }
.hour small { text-align: center }
.hour .best { color: var(--success); font-weight: 700 }

.hour span {
  display: grid;
  place-content: center;
  background: color-mix(in oklab, var(--mark) 30%, var(--card));
  color: var(--ink);
  font-size: 0.85rem;
  font-variant-numeric: tabular-nums;
  line-height: 1;
  text-align: center;
}
.hour .midnight { border-left: 2px dashed var(--date-line); font-size: 0.7rem; font-weight: 700 }
sub { position: static; font-size: 0.65rem; line-height: 1.1 }
