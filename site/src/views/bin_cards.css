header { display: flex; align-items: center; justify-content: space-between; gap: 16px; }
p { margin: 0; }
.cards { display: grid; grid-template-columns: repeat(auto-fill, minmax(15em, 1fr)); gap: 12px; }

.bin-card, .part {
  display: flex;
  flex-direction: column;
  overflow: hidden;
  border: 2px solid var(--foreground);
  border-radius: 8px;
  text-align: center;
  overflow-wrap: anywhere;
  break-inside: avoid;
}

small { display: block; padding-top: 0.5em; font-size: 0.9em; }
.part-number { font-weight: 700; }
ul { margin: auto 0; padding: 0.2em; font-size: 1.8em; font-weight: 700; line-height: 1.2; list-style: none; }
li { margin: 0; }
footer { display: block; padding: 0.4em; background: #d3b07c; color: #221a0e; font-weight: 650; print-color-adjust: exact; }
.departs footer { background: #1d6b4f; color: #fff; }

@media screen {
  .part { display: contents; }
  .part-number, .part:not(:first-child) small, .part:not(:last-child) footer { display: none; }
  .part:not(:first-child) ul { margin-top: 0; padding-top: 0; }
  .part:not(:last-child) ul { margin-bottom: 0; padding-bottom: 0; }
}

/* drawing/printing.stet counts on these sizes. */
@media print {
  header { display: none; }
  .cards { grid-template-columns: 1fr 1fr; font-size: 18pt; }
  .cards + .cards, .part + .part { break-before: page; }
  .bin-card { display: contents; }
  .bin-number { white-space: nowrap; }
  .two-columns .part { display: block; grid-column: 1 / -1; }
  .two-columns ul { columns: 2; column-gap: 0; }

  /* Between wide margins, a range gets smaller and keeps to its row. */
  ul { font-size: min(1.8em, 5.9vw); }
}
