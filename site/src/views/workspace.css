.workspace { display: flex; flex-direction: column; min-width: 0; overflow: hidden; }

header {
  display: flex;
  flex-wrap: wrap;
  align-items: center;
  justify-content: space-between;
  gap: 6px 12px;
  padding: 4px 12px 0;
  border-bottom: 1px solid var(--border);
}

.view-tabs { max-width: 100%; border: 0; box-shadow: none; }
.row { padding-bottom: 4px; }
.panel { display: flex; flex: 1; flex-direction: column; min-height: 0; margin: 0; padding: 0; }

.report {
  display: grid;
  grid-auto-rows: max-content;
  grid-template-columns: minmax(0, 1fr);
  gap: 12px;
  padding: 14px 18px;
  overflow-y: auto;
}

@media print {
  header { display: none; }
  .workspace, .panel, .report { display: block; overflow: visible; border: 0; }
}

@media (width < 700px) {
  .view-tabs { gap: 14px; }
}
