@import "stet/look";

@palette { color: #0b6e7f }

:root {
  --radius: 8px;
  --font-heading: "Iowan Old Style", "Palatino Linotype", Palatino, Georgia, "Liberation Serif", serif;
  --sea: #073642;
  --paper: light-dark(#f5f1e8, #0d1517);
  --date-line: light-dark(#e2512f, #ff8c6b);
}

body { background: var(--paper) }

/* Wherever a verdict is shown, it has the same soft fill, strong mark and readable ink. */
[data-verdict] {
  --fill: color-mix(in oklab, var(--mark) 16%, var(--card));
  --ink: light-dark(color-mix(in oklab, var(--mark) 58%, black), color-mix(in oklab, var(--mark) 55%, white));
}
[data-verdict="in_hours"] { --mark: #35a584 }
[data-verdict="early"] { --mark: #e8b520 }
[data-verdict="late"] { --mark: #ee8432 }
[data-verdict="night"] { --mark: #5560c8 }
[data-verdict="weekend"] { --mark: #dd4560 }
[data-verdict="holiday"] { --mark: #b356c9 }

.page {
  --gutter: max(16px, calc((100vw - 1240px) / 2));
  min-height: 100dvh;
  padding: 0 var(--gutter) 64px;
  background: linear-gradient(var(--sea), #0a5563) top / 100% 220px no-repeat;
}

.page > main { display: grid; grid-template-columns: minmax(0, 1fr); gap: 20px; padding: 0 }

.masthead {
  display: flex;
  flex-wrap: wrap;
  gap: 12px 24px;
  align-items: center;
  justify-content: space-between;
  padding: 24px 0 20px;
  color: #fff;
}
.masthead h1 { font-size: 2rem; font-weight: 600; letter-spacing: -0.01em; color: inherit }
.masthead h1 span { padding-left: 0.3em; margin-left: 0.1em; border-left: 3px dashed #ff8c6b; font-weight: 400 }
.masthead p { margin-top: 4px; color: #bfe0e4 }

.panel {
  background: var(--card);
  border: 1px solid var(--border);
  border-radius: 14px;
  box-shadow: 0 8px 28px -14px rgb(7 54 66 / 0.35);
  overflow: clip;
}

.blank { display: grid; gap: 12px; justify-items: center; padding: 56px 24px; text-align: center }
.blank p { color: var(--muted-foreground) }

/* On the right, they would cover the buttons that cause most of them. */
.toasts { --toasts-inset: auto auto 1rem 1rem }
