.editor, .groups { display: grid; grid-template-columns: minmax(0, 1fr); gap: 1rem; align-items: start; }

.tally {
  position: sticky;
  top: 0.5rem;
  z-index: 1;
  display: flex;
  justify-content: space-between;
  padding: 0.6rem 1rem;
  border-radius: 0.6rem;
  background: #222c3f;
  color: white;
}

@media (width >= 62rem) {
  .editor { grid-template-columns: minmax(0, 1fr) minmax(28rem, 42%); gap: 1.25rem; }
  .groups { order: -1; }
  .tally { position: absolute; clip-path: inset(50%); }
  .tally button { display: none; }
}
