.floor {
  position: relative;
  flex: 1;
  min-height: 0;
  background: radial-gradient(var(--border) 1px, transparent 1.4px) 0 0 / 20px 20px;
}

svg { display: block; width: 100%; height: 100%; padding-bottom: 24px; user-select: none; }

.wire { fill: none; }
.belt { stroke: var(--kraft); }
.parcels { stroke: light-dark(#7a5522, #ecd3a8); stroke-width: 3.5; stroke-dasharray: 4 28; }
.fault { stroke: var(--tone); stroke-width: 3; stroke-dasharray: 11 5; }

.loose { fill: none; stroke: var(--followed); stroke-width: 4; stroke-linecap: round; pointer-events: none; }

.prompt {
  position: absolute;
  top: 8px;
  left: 12px;
  display: flex;
  align-items: center;
  gap: 12px;
  margin: 0;
  padding: 6px 6px 6px 14px;
  border: 1px solid var(--followed);
  border-radius: 10px;
  background: var(--card);
}

.following .wire:not(.followed) { opacity: 0.3; }
.followed .belt { stroke: var(--followed); }
.followed .parcels { display: none; }

/* The parcel that's followed is one square dash, which slides along its route. */
.traveler { fill: none; stroke-width: 15; stroke-linecap: square; stroke-dasharray: 0.01 200; }

@media (prefers-reduced-motion: no-preference) {
  .parcels, .fault { animation: convey 1.4s linear infinite; }
  .traveler { stroke: light-dark(#7a5522, #ecd3a8); animation: travel 3.5s linear infinite; }
}

@keyframes convey { to { stroke-dashoffset: -32; } }
@keyframes travel { to { stroke-dashoffset: -100; } }

@media (width < 900px) {
  .floor { flex: none; height: min(80vw, 70dvh); }
}

/* Paper can't be panned, so it gets the whole floor. */
@media print {
  .floor :global(.zoomable-picture) { scale: none !important; translate: none !important; }
}
