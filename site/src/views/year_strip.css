.strip { display: grid; grid-template-columns: max-content minmax(0, 1fr); gap: 6px 14px; align-items: end; padding: 0 3px 3px 0 }
.strip > strong { max-width: 8rem; padding-bottom: 1px; overflow: hidden; font-weight: 600; text-overflow: ellipsis; white-space: nowrap }

.line { display: grid; grid-template-columns: repeat(var(--meetings), minmax(0, 1fr)); gap: 1px 2px }
.months { color: var(--muted-foreground); font-size: 0.75rem; letter-spacing: 0.03em; text-transform: uppercase }

/* A band that's too narrow drops its weekday, and then its time, rather than cut either short. */
.band {
  grid-row: 1;
  container-type: inline-size;
  height: 17px;
  overflow: hidden;
  padding-left: 3px;
  border-left: 1px solid var(--input);
  color: var(--muted-foreground);
  font-size: 0.75rem;
  font-variant-numeric: tabular-nums;
  line-height: 17px;
  text-overflow: ellipsis;
  white-space: nowrap;
}
@container (width < 60px) { .weekday { display: none } }
@container (width < 27px) { .band > span { display: none } }

.short-bands { display: flex; flex-wrap: wrap; grid-column: -2; gap: 0 16px; margin: -3px 0 4px; padding: 0; color: var(--muted-foreground); font-size: 0.75rem; list-style: none }
.short-bands li { margin: 0 }
.short-bands b { color: var(--foreground); font-weight: 600 }

.square { grid-row: 2; min-width: 0; height: 22px; min-height: 0; padding: 0; border-radius: 3px; background: var(--mark, none) }
.square[data-verdict="in_hours"] { background: color-mix(in oklab, var(--mark) 45%, var(--card)) }
.square:not([data-verdict]) { border: 1px dashed var(--input) }
.square.undecided::before { content: "?"; display: block; font-size: 0.8rem; font-weight: 700; text-align: center }
.square.moved { position: relative }
.square.moved::after { content: ""; position: absolute; inset: auto 0 0; height: 5px; border-top: 1px solid var(--card); border-radius: 0 0 3px 3px; background: var(--foreground) }
.square:hover { filter: brightness(0.88) }
.square.current { z-index: 1; outline: 2px solid var(--foreground); outline-offset: 0 }

@media (width < 640px) {
  .strip { grid-template-columns: minmax(0, 1fr); gap: 0 }
  .strip > strong { margin-top: 8px }
  .line { column-gap: 0 }
  .short-bands { margin: 2px 0 0 }
  .months { font-size: 0.6rem; letter-spacing: 0 }
  .square { border-radius: 0 }
}
