@import "stet/look";

@palette { color: #27508f; gray: warm }

:root {
  --font-heading: "Iowan Old Style", Charter, "Bitstream Charter", Georgia, serif;
  --desk: light-dark(#f4f1ea, #121110);
  --good: light-dark(#17693f, #74d6a0);
  --bad: light-dark(#b3261e, #ff9c92);
  --sender: #f2a33c;
  --receiver: #5cc2dd;
}

body { min-height: 100dvh; background: var(--desk); }
p { margin-block: 0; }
h2 { margin: 0; font-family: var(--font-heading); font-size: 1.25rem; }

.sheet {
  border: 1px solid var(--border);
  border-radius: 0.8rem;
  background: var(--card);
  box-shadow: 0 1px 2px #0000000d;
  overflow-wrap: anywhere;
}

/* The dark panel that plugs are drawn on. */
.worktop {
  --bench: #161d2b;
  --border: #ffffff24;
  padding-block: 1.1rem;
  border-radius: 0.8rem;
  print-color-adjust: exact;
  background: radial-gradient(#ffffff12 1px, transparent 1px) 0 0 / 18px 18px, var(--bench);
  color: #e6ebf3;
  overflow-wrap: anywhere;
}

.is-required { --ink: var(--good); }
.is-optional { --ink: var(--muted-foreground); }
.is-forbidden { --ink: var(--bad); }
.is-required, .is-optional, .is-forbidden { --tint: color-mix(in srgb, var(--ink) 11%, var(--card)); }

/* A role has its plug's color wherever it's named. */
.role-sender { --plug: var(--sender); }
.role-receiver { --plug: var(--receiver); }

.role {
  display: inline-flex;
  align-items: center;
  gap: 0.4rem;
  color: var(--muted-foreground);
  font-size: 0.7rem;
  font-weight: 600;
  letter-spacing: 0.06em;
  text-transform: uppercase;
  white-space: nowrap;
}

.role::before { content: ""; width: 0.6rem; height: 0.6rem; border-radius: 3px; background: var(--plug); }

.shape { display: inline; width: 0.7rem; margin-right: 0.45rem; fill: var(--muted-foreground); }

.toolbar { display: flex; flex-wrap: wrap; align-items: center; }

.keyword {
  display: inline-block;
  padding: 0.1rem 0.45rem;
  border-radius: 0.3rem;
  background: var(--tint);
  color: var(--ink);
  font-size: 0.72rem;
  font-weight: 700;
  letter-spacing: 0.04em;
  white-space: nowrap;
}

dialog, .alert, .toast { overflow-wrap: anywhere; }

/* A long notice scrolls, and so does a pile of them. The padding is for their shadows, and lets clicks through. */
.toasts:has(.toast) { box-sizing: content-box; margin: -0.75rem; padding: 0.75rem; overflow-y: auto; pointer-events: none; }
.toast { pointer-events: auto; }
.toast > span { max-height: 40dvh; overflow-y: auto; }

/* Only the middle of an import's dialogs scrolls, so that their buttons stay in reach. */
dialog.import { display: flex; flex-direction: column; gap: 0.75rem; width: 46rem; }
dialog.import > * { margin: 0; }

dialog.import > .scroll {
  display: grid;
  grid-template-columns: minmax(0, 1fr);
  gap: 0.75rem;
  margin-inline: -0.5rem;
  padding-inline: 0.5rem;
  overflow-y: auto;
}

@media print {
  body { min-height: 0; background: none; }
  .screen-only { display: none !important; }
}
