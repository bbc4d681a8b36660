@import "stet/look";

@palette { color: #1f5c48; gray: warm }

:root {
  --font-size: 15px;
  --font-heading: "Iowan Old Style", "Palatino Linotype", Palatino, Georgia, "Liberation Serif", serif;
  --font-digits: ui-monospace, Menlo, Consolas, "DejaVu Sans Mono", monospace;
  --radius: 6px;
  --paper: light-dark(#f8f3e8, #181613);
  --rule: light-dark(#ddd2ba, #3a352c);
  --cloth: #17392f;
  --cream: #fbf5e6;
  --gilt: #e9c878;
}

html, body { background: var(--paper) }

h1, h2, h3 { font-family: var(--font-heading); letter-spacing: 0 }

.isbn { font-family: var(--font-digits); font-size: 0.9em; white-space: nowrap }

.panel-header { display: flex; flex-wrap: wrap; align-items: end; justify-content: space-between; gap: 0.75rem }
.panel-header h2 { font-size: 1.5rem }
