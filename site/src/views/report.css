article { display: grid; grid-template-columns: minmax(0, 1fr); gap: 1rem; padding: clamp(1rem, 2.5vw, 2rem); }
header { display: flex; flex-wrap: wrap; justify-content: space-between; align-items: center; gap: 0.5rem; }
h2 { font-size: 1.5rem; }
.toolbar { gap: 0.5rem; }

@media print {
  article { padding: 0; border: 0; box-shadow: none; }
}
