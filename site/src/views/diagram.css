.floor {
  position: relative;
  flex: 1;
  min-height: 0;
  background: radial-gradient(var(--border) 1px, transparent 1.4px) 0 0 / 20px 20px;
}

svg { display: block; width: 100%; height: 100%; user-select: none; }

.wire { fill: none; }
.belt { stroke: var(--kraft); }
.parcels { stroke: light-dark(#7a5522, #ecd3a8); stroke-width: 3.5; stroke-dasharray: 4 28; }
.fault { stroke: var(--tone); stroke-width: 3; stroke-dasharray: 11 5; }

@media (prefers-reduced-motion: no-preference) {
  .parcels, .fault { animation: convey 1.4s linear infinite; }
}

@keyframes convey { to { stroke-dashoffset: -32; } }
