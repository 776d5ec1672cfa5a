article { display: grid; grid-template-columns: minmax(0, 1fr); gap: 1rem; padding: clamp(1rem, 2.5vw, 2rem); }
header { display: flex; flex-wrap: wrap; justify-content: space-between; align-items: center; gap: 0.5rem; }
h2 { font-size: 1.5rem; }
.toolbar { gap: 0.5rem; }
article :global(tr) { --row-background: var(--card); }
article :global(th) { background: var(--card); }

/* On a phone, each row is a card, and its needs get a line of their own. */
article :global(td[data-label="Needs"]) { flex-basis: 100%; }

@media print {
  /* The columns share out the paper, since what's past its edge is lost without a sign. */
  article :global(table) { table-layout: fixed; }
  article :global(th[aria-label="Clause"]) { width: 11%; }
  article :global(th[aria-label="Feature"]) { width: 22%; }
  article :global(th[aria-label="Group"]) { width: 17%; }
  article :global(th:is([aria-label="Sender"], [aria-label="Receiver"])) { width: 15%; }
  article.sheet { padding: 0; background: none; border: 0; box-shadow: none; }
}
