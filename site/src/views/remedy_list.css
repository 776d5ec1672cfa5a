.remedies { display: grid; gap: 0.35rem; margin: 0.9rem 1.25rem 0; }
h3 { margin: 0; color: #aab5c7; font-size: 0.8rem; font-weight: 400; }

button {
  display: flex;
  justify-content: space-between;
  align-items: center;
  gap: 0.75rem;
  padding: 0.5rem 0.75rem;
  border: 1px solid var(--border);
  border-radius: 0.5rem;
  background: #222c3f;
  text-align: start;
}

button:hover { border-color: #9af0bd; }
button :global(svg) { flex: none; color: #9af0bd; }
strong { font-weight: 500; }
small { display: block; color: #aab5c7; }
