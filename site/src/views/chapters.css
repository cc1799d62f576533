ol { display: grid; gap: 6px; margin: 12px 0; padding: 0; list-style: none; }
li { margin: 0; }

li button {
  display: grid;
  grid-template-columns: 1fr auto;
  gap: 2px 10px;
  width: 100%;
  padding: 9px 12px;
  border: 1px solid var(--border);
  border-radius: 10px;
  text-align: start;
}

li button:hover { background: var(--secondary); }
li button[aria-current="true"] { border-color: var(--primary); }
.stars { display: flex; gap: 2px; }
small { grid-column: 1 / -1; color: var(--muted-foreground); font-weight: 400; line-height: 1.3; }
