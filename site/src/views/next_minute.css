/* It's isolated so that the crosses, which lie over the bars, still go under a phone's pinned tank. */
.timeline { display: grid; flex: 9 1 22rem; align-content: start; padding: 6px 10px; outline: none; isolation: isolate; }
.timeline.trial { border-color: var(--primary); }
p { margin: 0; font-variant-numeric: tabular-nums; }

header { display: grid; grid-template-columns: 1fr auto; align-items: center; column-gap: 8px; }
.timeline h2 { color: #f6e9c8; font: 600 1rem/1.15 var(--font-heading); letter-spacing: 0; text-transform: none; }
.trial h2 { color: var(--primary); }
header button { grid-area: 1 / 2 / 3; }
.verdict { grid-column: 1; font-size: 0.85rem; font-weight: 600; line-height: 1.25; }

.scale, .legend { display: flex; color: var(--muted-foreground); font-size: 0.7rem; line-height: 1.15; }
.scale { justify-content: space-between; margin: 0 4.25rem 0 4.9rem; }
.scale span { flex: 1; text-align: center; }
.scale :first-child { text-align: start; }
.scale :last-child { text-align: end; }

ul { display: grid; gap: 2px; margin: 0 0 3px; padding: 0; list-style: none; }
li { display: grid; grid-template-columns: 4.9rem minmax(0, 1fr) 4.25rem; align-items: center; margin: 0; }
b { color: var(--morph); font-size: 0.8rem; font-weight: 600; line-height: 1.2; }
.spell { grid-area: 2 / 1 / auto / 3; font-size: 0.76rem; line-height: 1.2; }

/* The buttons are no taller than the words beside them, so that nothing moves when one appears. */
button { height: 2rem; min-height: 0; padding: 0 8px; font-size: 0.76rem; }
li button { grid-area: 1 / 3 / 3; height: 1.9rem; margin-left: 6px; padding: 0; }
li button[aria-pressed="true"] { background: var(--primary); color: var(--primary-foreground); font-weight: 700; }

/* There's a line for every ten seconds. */
.track {
  position: relative;
  grid-area: 1 / 2;
  height: 14px;
  border-radius: 3px;
  background: linear-gradient(to left, #ffffff26 1px, transparent 0) 0 0 / calc(100% / 6), #ffffff0f;
}

/* A spell that starts at the very end of the minute still has a sliver of a bar. */
.track div { position: absolute; top: 2px; bottom: 2px; min-width: 3px; }
.in-cave { background: #8fe0b0; }
.in-open { background: repeating-linear-gradient(120deg, #ff9d8a 0 2px, #4a1f1c 2px 5px); }
.outline { border: 1px dashed #fff; border-radius: 3px; }
.track .outline { top: -1px; bottom: -1px; }

.mark, .legend :global(svg) { width: 14px; height: 14px; border-radius: 50%; background: #fff; color: #b3261e; }
.mark { position: absolute; z-index: 1; display: grid; place-items: center; translate: -50%; }
.timeline :global(svg) { width: 12px; height: 12px; stroke-width: 4; }

.legend { flex-wrap: wrap; gap: 0 9px; }
.legend span { display: flex; align-items: center; gap: 3px; }
.legend i { width: 13px; height: 9px; }

@media (min-width: 901px) {
  .timeline { padding: 8px 12px; }
  ul { gap: 5px; }
}
