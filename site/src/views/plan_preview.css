/* The middle scrolls, so that the buttons stay in sight however long the plan is. */
.preview { display: flex; flex-direction: column; gap: 12px; width: 44rem; overflow: hidden; }
.preview > * { margin: 0; }

.body {
  display: grid;
  grid-auto-rows: max-content;
  grid-template-columns: minmax(0, 1fr);
  gap: 10px;
  min-height: 0;
  overflow-y: auto;
  outline: none;
}

p { margin: 0; overflow-wrap: anywhere; }
h3 { margin: 6px 0 0; font: 650 1rem var(--font-sans); }
.handlings { font-size: 1.3rem; font-weight: 650; }
.steps { margin: 0; padding-left: 22px; overflow-wrap: anywhere; }
