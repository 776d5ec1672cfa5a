.group { container-type: inline-size; }

header,
.feature {
  display: grid;
  grid-template-columns: minmax(0, 1fr) 13.25rem 13.25rem;
  gap: 0.4rem 0.75rem;
  align-items: center;
  padding: 0.6rem 1rem;
}

header { padding-block: 0.8rem; }
header > .role { justify-self: center; }
.heading { display: flex; flex-wrap: wrap; align-items: center; gap: 0.2rem 0.6rem; }
.heading button { width: auto; }
.feature { align-items: start; border-top: 1px solid var(--border); }

h3 { display: inline; margin-right: 0.45rem; font: 600 0.925rem var(--font-sans); }
.about p, .needs { color: var(--muted-foreground); font-size: 0.78rem; }
.needs { display: inline-block; font-style: italic; }

.setting { display: grid; gap: 0.15rem 0.5rem; align-items: center; }
.setting > .role { display: none; }

/* A reason fits in its row's padding, so the buttons don't move under the pointer when one appears. */
.reason {
  margin-bottom: -0.5rem;
  color: var(--muted-foreground);
  font-size: 0.72rem;
  line-height: 1.05;
  text-align: center;
}

.switch {
  display: grid;
  grid-template-columns: repeat(3, auto);
  padding: 2px;
  border-radius: 0.5rem;
  background: var(--muted);
}

.switch button {
  padding: 0.2rem 0;
  border: 1px solid transparent;
  border-radius: 0.4rem;
  color: var(--muted-foreground);
  font-size: 0.75rem;
  font-weight: 500;
  text-align: center;
  transition: background-color 0.2s, color 0.2s;
}

.switch button:hover { background: var(--tint); color: var(--ink); }
.switch button[aria-pressed="true"] { background: var(--ink); color: var(--card); }

.switch .is-optional[aria-pressed="true"] {
  border-color: var(--border);
  background: var(--card);
  color: var(--foreground);
}

/* A status that follows from another decision is outlined, and the editor's own is solid. */
.switch.implied button[aria-pressed="true"] {
  border: 1px dashed var(--ink);
  background: var(--tint);
  color: var(--ink);
}

@container (width < 39rem) {
  header, .feature { grid-template-columns: minmax(0, 1fr); }
  header > .role { display: none; }
  .setting { grid-template-columns: 6rem 1fr; }
  .setting > .role { display: inline-flex; }
  .reason { grid-column: 2; margin: 0; }
  .switch button { padding-block: 0.45rem; }
}
