.editor, .groups { display: grid; grid-template-columns: minmax(0, 1fr); gap: 1rem; align-items: start; }

@media (width >= 62rem) {
  .editor { grid-template-columns: minmax(0, 1fr) minmax(28rem, 42%); gap: 1.25rem; }
  .groups { order: -1; }
}
