.preview { display: flex; flex-direction: column; gap: 12px; width: 44rem; }
.preview > * { margin: 0; }

.body {
  display: grid;
  grid-auto-rows: max-content;
  grid-template-columns: minmax(0, 1fr);
  gap: 10px;
  min-height: 0;
  outline: none;
}

p { margin: 0; overflow-wrap: anywhere; }
h3 { margin: 6px 0 0; font: 650 1rem var(--font-sans); }
.handlings { font-size: 1.3rem; font-weight: 650; }
.steps { margin: 0; padding-left: 22px; overflow-wrap: anywhere; }

/* The middle scrolls, so that the buttons stay in sight however long the plan is. A data table
   reaches 10px past each side of its parent, which would scroll sideways without room for that. */
@media screen {
  .preview { overflow: hidden; }
  .body { margin-inline: -12px; padding-inline: 12px; overflow-y: auto; }
}

/* Paper can't be scrolled, so a long name wraps, and leaves the figures their room. Grids and
   flex boxes can overlap their own rows where they run on to another sheet. */
@media print {
  .preview, .body { display: block; width: 100%; padding-bottom: 0; }
  .body > :global(*) { margin-top: 10px; }
  .body :global(tr), .steps li { break-inside: avoid; }
  .name { overflow-wrap: anywhere; }
  footer { display: none; }
}
