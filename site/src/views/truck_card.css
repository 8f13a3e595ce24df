.truck-card { --paint: #1d6b4f; cursor: pointer; outline: none; }
.truck-card:hover .trailer { stroke: var(--foreground); }
.truck-card:is(.marked, :focus-visible) .trailer { stroke: var(--followed); stroke-width: 3; }
.truck-card.strays { --paint: #b32c26; }
.trailer { fill: var(--paint); }
.cab { fill: color-mix(in srgb, var(--paint) 75%, black); }
.window { fill: #d8ecf3; }
.wheel { fill: #c9c4b8; stroke: light-dark(#2a2926, #55534d); stroke-width: 4; }

text { fill: #fff; font-size: 11px; }
.name { font-size: 13px; font-weight: 650; }
.load { text-anchor: end; }
.serves { opacity: 0.88; }
