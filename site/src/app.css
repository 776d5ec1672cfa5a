.app { max-width: 88rem; margin-inline: auto; padding: 1rem clamp(0.75rem, 2vw, 2rem) 3rem; }

header { display: flex; flex-wrap: wrap; justify-content: space-between; align-items: center; gap: 0.25rem 1rem; }
hgroup { display: flex; flex-flow: row wrap; align-items: baseline; gap: 0 0.8rem; overflow-wrap: anywhere; }
h1 { font-size: clamp(1.35rem, 3vw, 1.8rem); }

.product {
  width: 100%;
  color: var(--primary-text);
  font-size: 0.7rem;
  font-weight: 700;
  letter-spacing: 0.1em;
  text-transform: uppercase;
}

.unreadable { display: flex; flex-flow: row wrap; justify-content: space-between; align-items: center; gap: 0.5rem 1rem; }

main { margin-top: 0.5rem; }
main > :global([role="tabpanel"]) { margin-top: 1rem; }
