@import "stet/look";

@palette { color: #2f6b4a; gray: warm }

:root {
  --font-heading: "Iowan Old Style", "Palatino Linotype", Palatino, Charter, "DejaVu Serif", serif;
  --peach: #cf4c31;
  --paper: light-dark(#f6f0e4, #171a16);
  --chosen: light-dark(#e6f1e2, #22392b);
}

body { background: var(--paper) }

.panel {
  min-width: 0;
  border: 1px solid var(--border);
  border-radius: 14px;
  background: var(--card);
  box-shadow: 0 1px 3px rgb(60 40 10 / 0.07);
}
