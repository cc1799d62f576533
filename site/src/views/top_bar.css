header { display: flex; flex-wrap: wrap; align-items: center; justify-content: space-between; gap: 8px 20px; }
h1 { margin: 0; color: #f6e9c8; font-size: 1.55rem; line-height: 1.1; }
hgroup p { margin: 0; color: var(--muted-foreground); font-size: 0.85rem; }

.goals { display: flex; flex-wrap: wrap; gap: 6px; margin: 0; padding: 0; list-style: none; }

.goals li {
  display: flex;
  align-items: center;
  gap: 6px;
  margin: 0;
  padding: 4px 11px;
  border-radius: 99px;
  background: #ffffff10;
  font-size: 0.85rem;
  font-variant-numeric: tabular-nums;
}

nav { display: flex; gap: 6px; }
.clock { min-width: 6rem; }
.hurry[aria-pressed="true"] { background: var(--primary); color: var(--primary-foreground); }

/* On a phone, the controls stay under the thumb however far the page is scrolled. */
@media (max-width: 900px) {
  hgroup { display: flex; flex-wrap: wrap; align-items: baseline; gap: 0 10px; }
  h1 { font-size: 1.3rem; }
  .goals { gap: 4px; }
  .goals li { gap: 3px; padding: 2px 8px; font-size: 0.76rem; }

  nav {
    position: fixed;
    inset: auto 0 0;
    z-index: 3;
    justify-content: center;
    padding: 7px;
    border-top: 1px solid var(--border);
    background: #08191ef2;
  }
}
