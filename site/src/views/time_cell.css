.time { padding: 6px 10px 8px; border-left: 2px solid var(--card); background: var(--fill, none) }
.time[data-verdict="in_hours"] { --fill: color-mix(in oklab, var(--mark) 7%, var(--card)) }
.time.date-line { border-left: 2px dashed var(--date-line) }
.time:not([data-verdict]) { color: var(--muted-foreground) }

.anchor { display: grid; flex: none; place-items: center; width: 26px; height: 26px; min-height: 0; padding: 0; border-radius: 50% }
span.anchor { background: var(--primary); color: var(--primary-foreground) }
button.anchor { color: var(--muted-foreground); opacity: 0 }
button.anchor:hover { background: var(--card); color: var(--primary-text) }
.time:hover button.anchor, .time:focus-within button.anchor { opacity: 1 }

.city { display: none }

@media (hover: none) {
  button.anchor { opacity: 0.55 }
}

@media (width < 640px) {
  .time, .time.date-line { display: block; min-width: 0; height: auto; padding-inline: 10px 6px; border: 0 }
  .city { display: block; padding-left: 6px; overflow: hidden; font-size: 0.8rem; font-weight: 600; text-overflow: ellipsis }
}
