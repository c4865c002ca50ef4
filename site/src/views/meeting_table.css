.meetings { border: 0; border-top: 1px solid var(--border); border-radius: 0 }

/* The columns don't follow their text, or a click that ends an entry could miss what it aimed at. */
.meetings :global(table) { width: 100%; table-layout: fixed }

th { text-align: start }
th strong { display: block; color: var(--foreground); font-size: 1rem; font-weight: 600 }
th small { display: flex; gap: 4px; align-items: center; color: var(--muted-foreground); font-weight: 400 }
.corner, .office, .meeting th { padding: 10px 16px }
.corner:first-child { width: 216px }
.corner.year { width: 164px }
.office { width: 170px }

/* A button and a shadow stay at the right edge, until the last column comes into view and covers them. */
.more, .meeting::after, .new-meeting::after {
  position: sticky;
  right: 0;
  z-index: 1;
  width: 0;
  min-width: 0;
  padding: 0;
  overflow: visible;
  border: 0;
  box-shadow: -4px 0 10px 3px rgb(0 0 0 / 0.3);
  clip-path: inset(0 0 0 -164px);
}
.meeting::after, .new-meeting::after { content: ""; display: table-cell }
.more { z-index: 3 }
.more button { position: absolute; right: 8px; bottom: 5px; white-space: nowrap }
.corner.year { z-index: 4 }
.meeting > :global(.outlook), .new-meeting td:last-child { position: relative; z-index: 2 }

.new-meeting th, .new-meeting td { padding: 8px 10px; background: var(--muted) }
.new-meeting th input { width: 100%; font-weight: 400 }
.city { display: none }

.meeting th { cursor: pointer }
.meeting th small { display: block; overflow: hidden; text-overflow: ellipsis; white-space: nowrap }
.name { display: block; width: 100%; text-align: start; min-height: 0; padding: 0; overflow: hidden; background: none; color: var(--foreground); font-size: 1rem; font-weight: 600; text-overflow: ellipsis; white-space: nowrap }
.moved { max-width: 100%; height: auto; margin-top: 4px; padding-block: 3px; border-radius: 10px; background: var(--foreground); color: var(--card); line-height: 1.2; white-space: normal; text-wrap: balance; overflow-wrap: anywhere }
.selected th { background: var(--selected); box-shadow: inset 4px 0 var(--primary) }

.office .name { display: flex; gap: 6px; justify-content: start; align-items: center }
.office .name strong { overflow: hidden; text-overflow: ellipsis }
.office .name :global(svg) { flex: none; width: 13px; color: var(--muted-foreground) }
.office .name:hover strong { text-decoration: underline }

.key { display: flex; flex-wrap: wrap; gap: 4px 24px; margin: 0; padding: 8px 16px; color: var(--muted-foreground); font-size: 0.8rem; list-style: none }
.key li { display: flex; gap: 7px; align-items: center; margin: 0 }
.key :global(svg) { width: 13px; color: var(--primary-text) }
.key .dashes { height: 16px; border-left: 2px dashed var(--date-line) }
.key .diamond { width: 7px; height: 7px; rotate: 45deg; background: var(--primary-text) }

/* On a phone each row is a card, so that all of its offices can be seen at once. */
@media (width < 640px) {
  .meetings :global(:is(table, thead, tbody)) { display: block; min-width: 0 }
  .meetings :global(thead tr) { display: flex; flex-wrap: wrap; padding: 4px 0 }
  .meeting, .new-meeting { display: grid; grid-template-columns: 1fr 1fr; gap: 2px; height: auto; border-top: 1px solid var(--border) }
  .corner, .more, .meeting::after, .new-meeting::after, .key .wide-only { display: none }
  .office { position: static; width: auto; max-width: 100%; height: auto; padding: 6px 0 6px 16px; border: 0; background: none; box-shadow: none }
  .meeting th, .new-meeting th { position: static; grid-column: 1 / -1; min-width: 0; height: auto; border: 0 }
  .meeting:not(.selected) th, .new-meeting th { box-shadow: none }
  .new-meeting { background: var(--muted) }
  .new-meeting td { display: block; min-width: 0; height: auto; padding-block: 2px; border: 0 }
  .new-meeting td:last-child { display: none }
  .city { display: block; padding-left: 6px; font-size: 0.8rem; font-weight: 600 }
}
