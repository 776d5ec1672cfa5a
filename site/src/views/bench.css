.bench { outline: none; }

h2 { display: flex; align-items: center; gap: 0.6rem; margin: 0 1.25rem 0.4rem; color: white; font-size: 1.35rem; }
h2 :global(svg) { flex: none; color: #ff9c92; }
.good :global(svg) { color: #9af0bd; }
.bench :global(.one-sided) { margin: 0.6rem 1.25rem; }

.gaps { display: flex; flex-wrap: wrap; align-items: center; gap: 0.35rem; margin: 0.6rem 1.25rem; font-size: 0.8rem; }
.gaps span { color: #aab5c7; }
.gaps button { width: auto; padding: 0.2rem 0.65rem; border: 1px solid #ff9c9270; border-radius: 1rem; color: #ffc4be; }
.gaps button:hover { background: #ff9c9226; }
.gaps button[aria-pressed="true"] { border-color: #ff9c92; background: #b3261e; color: white; }

.frame { max-height: max(24rem, 50dvh); overflow: hidden auto; }
.finding { margin: 0.6rem 1.25rem 0; }
.finding b { color: var(--plug); }
.next { --gap: 0.5rem; margin: 1rem 1.25rem 0; }
.next.good button { background: #9af0bd; color: var(--bench); }
.next.good button:hover { background: #c2f7d7; }

/* On a phone, the cables are cropped to keep the labels legible. */
@media (width < 32rem) {
  .bench :global(.plugs) { width: 118%; max-width: none; margin-inline: -9%; }
}

@media screen and (width >= 62rem) {
  .bench { position: sticky; top: 1rem; max-height: calc(100dvh - 2rem); overflow-y: auto; }
}
