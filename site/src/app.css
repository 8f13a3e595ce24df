.app { display: flex; flex-direction: column; height: 100dvh; min-height: 640px; }
main { display: grid; flex: 1; grid-template-rows: auto minmax(0, 1fr); gap: 12px; min-height: 0; padding: 12px; }
.workspace { display: flex; flex-direction: column; min-width: 0; overflow: hidden; }
