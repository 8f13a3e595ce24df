.summary {
  display: grid;
  grid-template-columns: auto minmax(0, 1fr);
  align-items: center;
  gap: 12px 28px;
  padding: 10px 18px;
}

.totals { display: flex; flex-wrap: wrap; gap: 8px 22px; margin: 0; }
.totals > div { display: block; }
.totals dt { display: flex; align-items: center; gap: 5px; color: var(--tone); font-weight: 600; }
.totals dd { margin: 0; color: var(--muted-foreground); font-variant-numeric: tabular-nums; }
.totals .figure { color: var(--foreground); font-size: 1.1rem; font-weight: 650; }
.totals .none, .totals .none .figure { --tone: var(--muted-foreground); color: var(--tone); }
.totals .work { --tone: var(--foreground); border-left: 1px solid var(--border); padding-left: 22px; }

.ribbon svg { display: block; width: 100%; height: 30px; fill: var(--kraft); }

/* A delivered run may be too narrow to draw at all, so its color lies behind them all. */
.runs {
  --pale: color-mix(in srgb, var(--delivered) 22%, var(--card));
  position: relative;
  height: 22px;
  margin-top: 2px;
  background: var(--pale);
}

/* A single stray code still has to show, so it's widened and drawn over its neighbors. */
.run {
  position: absolute;
  z-index: 1;
  container-type: inline-size;
  height: 100%;
  min-width: 4px;
  min-height: 0;
  padding: 0;
  border-radius: 0;
  background: var(--tone);
  color: var(--card);
  font-size: 10.5px;
  line-height: 22px;
  text-align: center;
}

.run[data-tone="delivered"] {
  z-index: 0;
  min-width: 0;
  background: var(--pale);
  color: var(--foreground);
}

/* Lines would blot out a row of narrow runs, so only wide ones draw them, on both their sides. */
.divider { position: absolute; inset: 0 0 0 -1px; border-inline: 1px solid var(--card); pointer-events: none; }
@container (width < 4px) { .divider { display: none; } }

.run span { display: block; padding: 0 2px; overflow: hidden; text-overflow: ellipsis; white-space: nowrap; }
@container (width < 34px) { .run span { visibility: hidden; } }

.pin { position: absolute; z-index: 2; inset-block: -8px -4px; border-left: 2px solid var(--followed); pointer-events: none; }

.axis { display: flex; color: var(--muted-foreground); font-size: 10px; }
.axis span { flex: 1; border-left: 1px solid var(--border); padding-left: 3px; }

@media (width < 1200px) {
  .summary { grid-template-columns: minmax(0, 1fr); }
  .totals { justify-content: space-between; }
}

@media (width < 700px) {
  .totals { display: grid; grid-template-columns: repeat(3, auto); gap: 8px; font-size: 12px; }
  .totals .figure { font-size: 14px; }
  .totals .work { border: 0; padding: 0; }
}
