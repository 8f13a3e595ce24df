.app { display: flex; flex-direction: column; min-height: 100dvh; }
main { display: grid; flex: 1; gap: 12px; align-content: start; padding: 12px; }
