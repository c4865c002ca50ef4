.week-bar { display: flex; flex-wrap: wrap; gap: 8px 28px; align-items: center; padding: 12px 20px 12px 16px }
.stepper { display: flex; flex-wrap: wrap; gap: 6px; align-items: center }
h2 { min-width: 7.4em; margin: 0 2px 0 8px; font-size: 1.2rem; white-space: nowrap }
select { width: auto }

.track { flex: 1 1 420px; container-type: inline-size }
.jumps, .months { position: relative; height: 16px }

.jump { position: absolute; top: -4px; width: 20px; height: 20px; min-height: 0; padding: 0; translate: -50% }
.jump::before {
  content: "";
  position: absolute;
  inset: 6px;
  rotate: 45deg;
  background: var(--primary-text);
}

/* The thumb is as wide as one week, so that it lines up with the months and the clock changes. */
input { display: block; width: 100%; height: 20px; min-height: 0; margin: 0; padding: 0; appearance: none; cursor: pointer }
input { background: linear-gradient(var(--accent) 0 0) center / 100% 6px no-repeat }
input::-webkit-slider-runnable-track { height: 20px; background: none }
input::-webkit-slider-thumb {
  appearance: none;
  width: calc(100cqw / var(--weeks));
  height: 20px;
  margin: 0;
  border: 0;
  border-radius: 4px;
  background: var(--primary);
}
input::-moz-range-thumb {
  width: calc(100cqw / var(--weeks));
  height: 20px;
  border: 0;
  border-radius: 4px;
  background: var(--primary);
}

.months span {
  position: absolute;
  padding-left: 3px;
  border-left: 1px solid var(--border);
  color: var(--muted-foreground);
  font-size: min(0.75rem, 3.2cqw);
}

@media (width < 640px) {
  .week-bar { padding: 12px }
  .stepper { flex: 1; flex-wrap: nowrap; gap: 4px }
  .stepper .ghost { padding-inline: 6px }
  h2 { flex: 1; min-width: 0; margin-left: 4px; font-size: 0.95rem; white-space: normal }
}
