.help { width: min(46rem, 94vw); max-width: none; font-size: 0.92rem; line-height: 1.4; }
h2 { outline: none; }
.topics { display: grid; grid-template-columns: 6rem 1fr; gap: 9px 12px; margin: 12px 0; }
dt { color: #f0b45a; font-weight: 600; }
dd { margin: 0; }

.help :global(dl.shortcuts) { display: block; columns: 11rem; column-gap: 2rem; font-size: 0.85rem; }

@media (max-width: 560px) {
  .topics { grid-template-columns: 1fr; gap: 0; }
  dd { margin-bottom: 9px; }
}
