.top { fill: var(--card); stroke: var(--input); filter: drop-shadow(0 2px 2px #0002); }
.table-card { cursor: pointer; outline: none; }
.table-card:hover .top { stroke: var(--foreground); }
.table-card:is(.marked, :focus-visible) .top { stroke: var(--followed); stroke-width: 2.5; }
text { fill: var(--foreground); font-size: 12px; }
.intake { fill: var(--muted-foreground); font-style: italic; }
.name { font-size: 14px; font-weight: 650; }
.load { fill: var(--muted-foreground); font-size: 11px; }
.percent { text-anchor: end; }
.meter { fill: var(--accent); }
.filled { fill: var(--delivered); }
.overloaded .filled, .overloaded .load { fill: var(--misdirected); font-weight: 650; }

.tub { fill: color-mix(in srgb, var(--kraft) 24%, var(--card)); }
.bin-number { fill: var(--muted-foreground); font-size: 10px; text-anchor: middle; }
.blank .tub { fill: transparent; stroke: var(--input); stroke-dasharray: 3 3; }
.blank .label { fill: var(--muted-foreground); font-style: italic; }
.overlaps .tub { stroke: var(--unassigned); stroke-width: 1.5; }
.followed .tub { fill: color-mix(in srgb, var(--followed) 22%, var(--card)); }
.flag { fill: var(--unassigned); font-size: 13px; text-anchor: middle; }

.outlet { fill: var(--card); stroke: light-dark(#7a5522, #ecd3a8); stroke-width: 2; }
.unwired .outlet { fill: var(--unassigned); stroke: var(--unassigned); }

.ring { cursor: crosshair; touch-action: none; }
.grip { fill: transparent; }
.ring:is(:hover, .held) .outlet { fill: var(--followed); stroke: var(--followed); stroke-width: 5; }

.leftovers rect { fill: var(--unassigned); }
.leftovers text { fill: var(--card); font-size: 11px; font-weight: 650; text-anchor: middle; }
