/* There's room for two lines, so that the bench doesn't jump when the advice changes. */
.advice {
  display: flex;
  align-items: center;
  gap: 9px;
  min-height: 2.9rem;
  margin: 0;
  padding: 4px 12px;
  color: #f6e9c8;
  font-size: 0.9rem;
  line-height: 1.25;
}

.advice :global(svg) { flex: none; }
.advice.urgent { border-color: var(--destructive); background: #3a1d20; color: #ffe1dc; }

@media (max-width: 560px) {
  .advice { min-height: 3.9rem; font-size: 0.82rem; }
}
