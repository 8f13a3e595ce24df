header { display: flex; align-items: center; justify-content: space-between; gap: 16px; }
p { margin: 0; }
.cards { display: grid; grid-template-columns: repeat(auto-fill, minmax(15em, 1fr)); gap: 12px; }

.bin-card {
  display: grid;
  grid-template-rows: auto 1fr auto;
  overflow: hidden;
  border: 2px solid var(--foreground);
  border-radius: 8px;
  text-align: center;
  overflow-wrap: anywhere;
  break-inside: avoid;
}

small { padding-top: 0.5em; font-size: 0.9em; }
ul { align-self: center; margin: 0; padding: 0.2em; font-size: 1.8em; font-weight: 700; line-height: 1.2; list-style: none; }
li { margin: 0; }
footer { display: block; padding: 0.4em; background: #d3b07c; color: #221a0e; font-weight: 650; print-color-adjust: exact; }
.departs footer { background: #1d6b4f; color: #fff; }

@media print {
  header { display: none; }
  .cards { grid-template-columns: 1fr 1fr; font-size: 18pt; }
  .cards + .cards { break-before: page; }
}
