.trial { width: 100%; max-width: 44rem; margin: 1rem auto 0; overflow: hidden; }

h3 { margin: 0 1.25rem; color: white; font: 700 1.25rem var(--font-heading); }
p { display: flex; gap: 0.6rem; margin: 0.4rem 1.25rem 0; }
p :global(svg) { flex: none; margin-top: 0.2em; color: #ff9c92; }
.good :global(svg) { color: #9af0bd; }

/* On a phone, the panel takes the sheet's padding and crops the cables, to keep the labels legible. */
@media (width < 32rem) {
  .trial { width: auto; margin: 1rem -1rem -1rem; }
  .trial :global(.plugs) { width: 128%; max-width: none; margin-inline: -14%; }
}
