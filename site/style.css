@import "stet/look";

@palette { color: #f2b13d; gray: cool }

:root {
  --shop: #12181a;
  --panel: #1d2729;
  --panel-edge: #33433f;
  --well: #0b0f10;
  --amber: #ffc356;
  --good: #62dd9b;
  --bad: #ff7566;
  --blueprint: #14355e;
  --digits: ui-monospace, "SF Mono", Menlo, Consolas, "DejaVu Sans Mono", monospace;
  --font-size: 15px;
}

body { background: var(--shop) }

/* A drawing's title may be one long word. */
h2, h3, p.eyebrow { overflow-wrap: anywhere }

.panel {
  background: var(--panel);
  border: 1px solid var(--panel-edge);
  border-radius: 12px;
  padding: 12px 14px;
  min-width: 0;
}

.eyebrow {
  margin: 0;
  color: var(--muted-foreground);
  font-size: 0.72rem;
  font-weight: 600;
  letter-spacing: 0.08em;
  text-transform: uppercase;
}

/* A small data table that takes the color of whatever it's on. */
.figures { --row-background: transparent; border: 0; background: none }
.figures :is(table, thead, tr) { background: none }
.figures :is(th, td) { height: auto; padding: 2px 8px; background: none; font-variant-numeric: tabular-nums }

.cause-vise { --cause: #1f6fd0 }
.cause-radius { --cause: #d2318a }
.cause-backlash { --cause: #e57f00 }
.cause-edge { --cause: #11a3a3 }
.cause-dialing { --cause: #6b5a8e }
.cause-between { --cause: #7d8a1e }
