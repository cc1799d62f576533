ol { display: grid; gap: 6px; margin: 12px 0; padding: 0; list-style: none; }
li { display: grid; margin: 0; border: 1px solid var(--border); border-radius: 10px; }
li:has([aria-current="true"]) { border-color: var(--primary); }

.tank {
  display: grid;
  grid-template-columns: 1fr auto;
  gap: 2px 10px;
  width: 100%;
  padding: 9px 12px;
  border-radius: 9px;
  text-align: start;
}

.tank:hover { background: var(--secondary); }
.stars { display: flex; gap: 2px; }
small { grid-column: 1 / -1; color: var(--muted-foreground); font-weight: 400; line-height: 1.3; }
.look { justify-self: end; margin: 2px 10px 9px; }

/* The list stays open under a cabinet, so that the focus has a button to go back to. */
.covered { opacity: 0; }
