.entry { display: grid; gap: 2px; min-width: 0; }
input { width: 100%; min-width: 0; }
small { overflow-wrap: anywhere; }
