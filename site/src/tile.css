.tile {
  display: grid;
  grid-template-columns: auto minmax(0, 1fr);
  align-content: start;
  gap: 0.15rem 0.5rem;
  padding: 0.6rem 0.75rem;
  border: 1px solid var(--border);
  border-radius: var(--radius);
  font-size: 0.875rem;
  cursor: pointer;
}

.tile .contact { display: block; overflow-wrap: anywhere }
.tile:hover { border-color: var(--input) }
.tile:has(:checked) { border-color: var(--ring); box-shadow: 0 0 0 2px var(--ring) }
.tile.is-broken { background: var(--destructive-soft) }
.tile.is-unconfirmed { background: var(--warning-soft) }

/* These are the columns of a step in board.css. */
@media (min-width: 48rem) {
  .for-online { grid-column: 2 }
  .for-phone { grid-column: 3 }
  .for-counter { grid-column: 4 }
}
