.roles { display: grid; grid-template-columns: repeat(auto-fit, minmax(min(19rem, 100%), 1fr)); gap: 2rem 3rem; }

header {
  position: sticky;
  top: 0;
  z-index: 1;
  display: flex;
  justify-content: space-between;
  align-items: center;
  padding-block: 0.5rem;
  border-bottom: 4px solid var(--plug);
  background: var(--card);
}

h3 { margin: 0; font: 700 1.25rem var(--font-heading); }
fieldset { display: block; margin: 1rem 0 0; break-inside: avoid; }
legend { display: flex; gap: 0.6rem; width: 100%; margin-bottom: 0.25rem; font-weight: 700; }
legend small { flex: none; }

/* The box and the keyword stand in the margin. What doesn't fit beside the name goes under it. */
label {
  position: relative;
  display: flex;
  flex-wrap: wrap;
  gap: 0 0.6rem;
  align-items: center;
  width: auto;
  margin: 0;
  padding-block: 0.4rem;
  padding-inline: 7.4rem 0;
  border-top: 1px solid var(--border);
  cursor: pointer;
}

label > * { margin: 0; }
input { position: absolute; inset-inline-start: 0; }
.keyword { position: absolute; inset-inline-start: 1.6rem; width: 5.2rem; text-align: center; }
strong { font-weight: 500; }
small { margin-inline-start: auto; color: var(--muted-foreground); font-weight: 400; text-align: end; }
.citation { color: var(--muted-foreground); font-size: 0.85rem; font-weight: 400; }
.fault { color: var(--bad); font-weight: 600; }
.pending, legend small { color: light-dark(#855400, #f0c069); }

@media print {
  header { position: static; }
}
