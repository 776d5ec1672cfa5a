/* A shadow along the bottom says that there's more, until the end scrolls in and covers it. */
.scroll {
  background:
    linear-gradient(transparent, var(--popover) 50%) bottom / 100% 3rem no-repeat local,
    linear-gradient(transparent, #80808066) bottom / 100% 1rem no-repeat;
}

section { display: grid; gap: 0.25rem; }
h3, summary { margin: 0; font-size: 1rem; font-weight: 700; }
details { margin: 0; padding: 0; border: 0; }
summary { position: sticky; top: 0; padding-block: 0.3rem; background: var(--popover); }
ul { margin: 0; padding: 0; list-style: none; }
li { display: flex; flex-wrap: wrap; gap: 0 1rem; margin: 0; padding-block: 0.3rem; border-top: 1px solid var(--border); }
strong { font-weight: 600; }
.back { margin-inline-end: auto; }
