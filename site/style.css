@import "stet/look";

@palette { color: #1d6b4f; gray: warm }

:root {
  --font-size: 14px;
  --font-heading: "Iowan Old Style", "Palatino Linotype", Georgia, serif;
  --font-code: ui-monospace, "SF Mono", Menlo, Consolas, "DejaVu Sans Mono", monospace;
  --paper: light-dark(#f7f2e7, #171a18);
  --evergreen: #14382c;
  --kraft: light-dark(#d3b07c, #8a6d42);
  --delivered: light-dark(#2a7a58, #5fbf93);
  --misdirected: light-dark(#c2302a, #ff8078);
  --looping: light-dark(#7a44bd, #c09af5);
  --unassigned: light-dark(#a36200, #f0b04a);
  --followed: light-dark(#1560c9, #7db3ff);
}

@media screen {
  body { background: var(--paper); }
}

/* Anything that stands for an outcome takes its color from --tone. */
[data-tone="delivered"] { --tone: var(--delivered); }
[data-tone="misdirected"] { --tone: var(--misdirected); }
[data-tone="looping"] { --tone: var(--looping); }
[data-tone="unassigned"], [data-tone="overlap"] { --tone: var(--unassigned); }

.codes { font-family: var(--font-code); }

.sheet {
  background: var(--card);
  border: 1px solid var(--border);
  border-radius: 10px;
}
