.pair { display: grid; grid-template-columns: 3fr 2fr; gap: 8px; align-items: start; }
.bins { display: grid; gap: 8px; margin: 0; padding: 0; list-style: none; outline: none; }

li {
  display: grid;
  grid-template-columns: minmax(0, 6fr) minmax(0, 5fr);
  align-items: start;
  gap: 2px 6px;
  padding: 4px 8px 8px;
  border-radius: 8px;
  background: color-mix(in srgb, var(--kraft) 18%, var(--card));
}

li :global(input) { padding-inline: 7px; font-size: 12.5px; }
header { display: flex; grid-column: 1 / -1; align-items: center; gap: 8px; }
header button { margin-left: auto; }
select { width: 100%; min-width: 0; }
