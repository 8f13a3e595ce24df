.gauge { --tone: var(--delivered); display: grid; grid-template-columns: minmax(60px, 1fr) minmax(min-content, 10rem); align-items: center; text-align: left; gap: 10px; }
.gauge.over { --tone: var(--misdirected); color: var(--tone); font-weight: 650; }

.bar { height: 10px; overflow: hidden; border-radius: 5px; background: var(--secondary); }
.bar i { display: block; height: 100%; background: var(--tone, var(--kraft)); }

h2 { margin: 16px 0 0; }
p { margin: 0; }
.handlings { display: grid; gap: 8px; max-width: 46rem; margin: 0; padding: 0; list-style: none; }
.handlings li { display: grid; grid-template-columns: 5rem 1fr 7.5rem; align-items: center; gap: 12px; }
