.diary { display: grid; gap: 5px; padding: 9px 12px; font-size: 0.82rem; line-height: 1.3; }
p { margin: 0; color: var(--muted-foreground); }
ol { display: grid; gap: 4px; max-height: 17rem; margin: 0; padding: 0; overflow-y: auto; }
ol:empty { display: none; }
li { display: grid; grid-template-columns: 2.9rem 1fr; align-items: baseline; margin: 0; }
small { color: var(--muted-foreground); }
