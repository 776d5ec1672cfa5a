.roles { display: grid; grid-template-columns: repeat(auto-fit, minmax(min(19rem, 100%), 1fr)); gap: 2rem 3rem; }

header {
  position: sticky;
  top: 0;
  z-index: 1;
  display: flex;
  justify-content: space-between;
  align-items: center;
  padding-block: 0.5rem;
  border-bottom: 4px solid var(--plug);
  background: var(--card);
}

h3 { margin: 0; font: 700 1.25rem var(--font-heading); }
fieldset { display: block; margin: 1rem 0 0; break-inside: avoid; }
legend { display: flex; justify-content: space-between; width: 100%; margin-bottom: 0.25rem; font-weight: 700; }

label {
  display: grid;
  grid-template-columns: auto 5.2rem auto 1fr;
  gap: 0.6rem;
  align-items: center;
  width: auto;
  margin: 0;
  padding: 0.4rem 0;
  border-top: 1px solid var(--border);
  cursor: pointer;
}

label:has(.citation) { grid-template-columns: auto 5.2rem auto auto 1fr; }
label > * { grid-area: auto; margin: 0; }
strong { font-weight: 500; overflow-wrap: anywhere; }
small { color: var(--muted-foreground); font-weight: 400; text-align: end; }
.citation { color: var(--muted-foreground); font-size: 0.85rem; font-weight: 400; }
.keyword { text-align: center; }
.fault { color: var(--bad); font-weight: 600; }
.pending, legend small { color: light-dark(#855400, #f0c069); }

@media print {
  header { position: static; }
}
