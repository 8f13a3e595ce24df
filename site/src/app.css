.app { display: flex; flex-direction: column; height: 100dvh; min-height: 620px; }

main {
  display: grid;
  flex: 1;
  grid-template: auto minmax(0, 1fr) / minmax(0, 1fr) 350px;
  gap: 12px;
  min-height: 0;
  padding: 12px;
}

.alert { margin: 12px 12px 0; }
main > :global(.summary) { grid-column: 1 / -1; }

@media (width < 900px) {
  .app { height: auto; }
  main { grid-template: none / minmax(0, 1fr); padding: 8px; }
}

/* A printout has just the tab that's showing, or else the preview. */
@media print {
  .app, main { display: block; height: auto; min-height: 0; padding: 0; }
  .app :global(:is(.masthead, .summary, aside, .tracker)) { display: none; }
  .app:has(> :global(.preview)) main { display: none; }
}
