.editor { display: grid; gap: 12px; scroll-margin: 12px; outline: none; }
header { display: flex; align-items: center; justify-content: space-between; gap: 8px; }
h2 { margin: 0; font-size: 1.3rem; overflow-wrap: anywhere; }
.editor :global(label) { display: flex; flex-direction: column; align-items: stretch; gap: 4px; }
.remove { justify-self: start; }
