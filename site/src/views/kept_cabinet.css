.kept { width: min(52rem, 94vw); max-width: none; padding: 18px 20px 0; }
hgroup { text-align: center; }
h2 { outline: none; color: #f6e9c8; font: 600 1.5rem var(--font-heading); }
.kept :global(.shelves) { margin-top: 14px; }

/* The way back stays in sight while the shelves scroll. */
footer { position: sticky; bottom: 0; margin: 0; padding: 12px 0; background: var(--popover); }

/* On a phone, the three stars fit in one row. */
@media (max-width: 560px) {
  .kept { padding-inline: 12px; }
  .kept :global(ul) { flex-wrap: nowrap; gap: 12px; text-align: center; }
}
