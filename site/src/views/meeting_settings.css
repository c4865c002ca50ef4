.settings { display: grid; gap: 14px; align-content: start; padding: 20px; background: var(--muted) }
.settings > label > * { width: 100%; min-width: 0 }
.settings > small { margin-top: -8px }
fieldset { display: grid; gap: 6px; margin: 0; padding: 0; border: 0 }
button { justify-self: start; margin-left: -10px }
button + button { margin-top: -12px }
