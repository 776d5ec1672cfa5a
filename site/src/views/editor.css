.editor, .groups { display: grid; grid-template-columns: minmax(0, 1fr); gap: 1rem; align-items: start; }

.tally {
  position: sticky;
  top: 0.5rem;
  z-index: 1;
  display: grid;
  grid-template-columns: minmax(0, 1fr) auto;
  align-items: start;
  padding: 0.6rem 1rem;
  border-radius: 0.6rem;
  background: #222c3f;
  color: white;
}

/* The warning runs on under the button. */
.tally > div { grid-area: 1 / 1 / 2 / 3; }
.tally button { grid-area: 1 / 2; }
.tally :global(.one-sided) { margin-top: 0.4rem; overflow-wrap: anywhere; }

/* A long warning mustn't cover the buttons that would end it. */
@media screen and (width < 62rem) {
  .tally :global(.one-sided) { max-height: 20dvh; overflow-y: auto; }
}

@media (width >= 62rem) {
  .editor { grid-template-columns: minmax(0, 1fr) minmax(28rem, 42%); gap: 1.25rem; }
  .groups { order: -1; }
  .tally { position: absolute; clip-path: inset(50%); }
  .tally button { display: none; }
}
