[data-tone] { color: var(--tone); font-weight: 600; white-space: nowrap; }
