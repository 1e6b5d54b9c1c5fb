.cabinet { width: 50rem; max-width: calc(100vw - 1.5rem) }

.shelves {
  display: grid;
  grid-template-columns: repeat(auto-fill, minmax(max(8rem, 21%), 1fr));
  gap: 0.25rem;
}

.tile {
  display: grid;
  grid-template-rows: auto 1fr auto;
  padding: 0.25rem 0.25rem 0.5rem;
  border-radius: var(--radius);
  color: inherit;
  font-size: 0.9rem;
  text-align: center;
  text-decoration: none;
  overflow-wrap: anywhere;
}

.tile:hover { background: rgb(214 173 92 / 0.12) }
.tile :global(canvas) { width: 100%; height: auto }

form { display: flex; flex-flow: row wrap; align-items: end; gap: 0.5rem }
form label { flex: 1 1 12rem }
form button { align-self: end }
