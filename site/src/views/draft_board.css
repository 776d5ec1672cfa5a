.intro {
  display: flex;
  flex-wrap: wrap;
  justify-content: space-between;
  align-items: center;
  gap: 0.5rem 1rem;
  margin-bottom: 1rem;
}

.board {
  display: grid;
  grid-template-columns: repeat(auto-fill, minmax(min(21rem, 100%), 1fr));
  gap: 1rem;
  outline: none;
}

section { display: flex; flex-direction: column; gap: 0.4rem; padding: 0.8rem 1rem; }
header, .line { display: flex; align-items: center; gap: 0.6rem; width: 100%; }
strong { font-weight: 600; }
.pencil { flex: none; margin-inline-start: auto; }
.add { align-self: start; margin-top: auto; }
