header { display: flex; flex-wrap: wrap; align-items: center; justify-content: space-between; gap: 8px 20px; }
h1 { margin: 0; color: #f6e9c8; font-size: 1.55rem; line-height: 1.1; }
hgroup p { margin: 0; color: var(--muted-foreground); font-size: 0.85rem; }

.goals { display: flex; flex-wrap: wrap; gap: 6px; margin: 0; padding: 0; list-style: none; }

.goals li {
  display: flex;
  align-items: center;
  gap: 6px;
  margin: 0;
  padding: 4px 11px;
  border-radius: 99px;
  background: #ffffff10;
  font-size: 0.85rem;
  font-variant-numeric: tabular-nums;
}

nav { display: flex; gap: 6px; }
.clock { min-width: 6rem; }
