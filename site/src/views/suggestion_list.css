.suggestions { display: grid; gap: 10px; outline: none; }

article {
  display: grid;
  gap: 4px;
  padding: 10px 12px;
  border-radius: 8px;
  background: color-mix(in srgb, var(--delivered) 8%, var(--card));
}

h3 { margin: 0; font: 650 1rem var(--font-sans); }
p { margin: 0; overflow-wrap: anywhere; }
.saving { color: var(--delivered); font-weight: 650; }

.loads { display: grid; gap: 0; margin: 0; color: var(--muted-foreground); }
.loads div { display: flex; justify-content: space-between; gap: 8px; }
.loads dd { margin: 0; color: inherit; font-variant-numeric: tabular-nums; white-space: nowrap; }

details { margin: 0; padding: 0; border: 0; }
summary { padding: 4px 0; }
ul { margin: 0 0 4px; padding-left: 18px; font-size: 0.92rem; }
