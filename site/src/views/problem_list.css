.problems { display: grid; gap: 10px; margin: 0; padding: 0; list-style: none; outline: none; }

li {
  display: grid;
  gap: 6px;
  padding: 10px 12px;
  border-radius: 8px;
  background: color-mix(in srgb, var(--tone) 8%, var(--card));
}

h3 { display: flex; align-items: center; gap: 6px; margin: 0; color: var(--tone); font: 650 1rem var(--font-sans); }
h3 small { margin-left: auto; color: var(--muted-foreground); font-weight: 400; }
p { margin: 0; overflow-wrap: anywhere; }
b { display: block; }

.all-clear { display: grid; gap: 8px; justify-items: center; padding: 40px 16px; text-align: center; }
.all-clear :global(svg) { width: 44px; height: 44px; color: var(--tone); }
.all-clear h2 { margin: 0; }
.problems:empty { display: none; }
.overloads { display: grid; gap: 10px; }
