.roster { display: grid; gap: 8px; align-content: start; }

.pecking { display: flex; flex-wrap: wrap; align-items: baseline; gap: 2px 10px; padding: 0 4px; }
.pecking ol { display: flex; flex-wrap: wrap; margin: 0; padding: 0; list-style: none; font-size: 0.85rem; }
.pecking li { margin: 0; color: var(--morph); font-weight: 600; }
.pecking li + li::before { content: "›"; margin: 0 5px; color: var(--muted-foreground); }

/* There's room for the warning on a meal, so that it moves no Feed button as it comes and goes. */
article {
  display: grid;
  grid-template-columns: 96px 1fr auto;
  grid-template-rows: auto auto minmax(0.96rem, auto);
  align-items: center;
  gap: 3px 10px;
  min-height: 123px;
  padding: 7px 12px 8px;
}

article.alarm { border-color: var(--destructive); background: #3a1d20; }
canvas { grid-row: span 3; width: 96px; }
p { margin: 0; }
h3 { margin: 0; color: var(--morph); font-size: 1.1rem; line-height: 1.15; }
.build { color: var(--muted-foreground); font-size: 0.76rem; line-height: 1.2; }
.prospects, .meal-warning { grid-column: 2 / -1; font-size: 0.8rem; line-height: 1.2; }

.gauge {
  position: relative;
  grid-area: 4 / 1 / auto / -1;
  height: 8px;
  border-radius: 4px;
  background: #ffffff17;
}

.gauge div { position: absolute; height: 100%; border-radius: 4px; }
.filled { background: var(--morph); }
.hardness { background: #e9f3ef; }
.digesting { background: repeating-linear-gradient(120deg, var(--morph) 0 2px, transparent 2px 5px); }
.gauge .notch { top: -3px; width: 3px; height: 14px; margin-left: -2px; background: #fff; }

.figures {
  display: flex;
  grid-area: 5 / 1 / auto / -1;
  justify-content: space-between;
  color: var(--muted-foreground);
  font-size: 0.78rem;
  font-variant-numeric: tabular-nums;
}
