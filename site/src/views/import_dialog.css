.problems { display: block; flex: none; max-height: 40dvh; overflow-y: auto; }
ul { margin: 0.25rem 0 0; padding-inline-start: 1.2rem; }
.scroll { justify-items: start; }
textarea { width: 100%; height: 10rem; field-sizing: fixed; font-family: ui-monospace, monospace; white-space: pre; }
