article { display: grid; grid-template-columns: minmax(0, 1fr); gap: 1rem; padding: clamp(1rem, 2.5vw, 2rem); }
header { display: flex; flex-wrap: wrap; justify-content: space-between; align-items: center; gap: 0.5rem; }
article.sheet { overflow-wrap: break-word; }
h2 { font-size: 1.5rem; }
.toolbar { gap: 0.5rem; }
article :global(tr) { --row-background: var(--card); }
article :global(th) { background: var(--card); }

@media print {
  article :global(td), article :global(th) { min-width: 4.5rem; }
  article.sheet { padding: 0; background: none; border: 0; box-shadow: none; }
}
