.task { display: grid; gap: 0.5rem }
.task h2 { margin: 0 }
.step { display: grid; gap: 0.5rem; margin: 0; overflow-wrap: anywhere }
.step h3 { margin: 0.6rem 0 0; font-size: 1rem; font-weight: 500 }

.tile {
  display: grid;
  grid-template-columns: auto minmax(0, 1fr);
  align-content: start;
  gap: 0.15rem 0.5rem;
  padding: 0.6rem 0.75rem;
  border: 1px solid var(--border);
  border-radius: var(--radius);
  font-size: 0.875rem;
  cursor: pointer;
}

.tile .contact { display: block; overflow-wrap: anywhere }
.tile:hover { border-color: var(--input) }
.tile:has(:checked) { border-color: var(--ring); box-shadow: 0 0 0 2px var(--ring) }
.tile.is-broken { background: var(--destructive-soft) }
.tile.is-unconfirmed { background: var(--warning-soft) }

.report-bar {
  padding: 0.75rem 1.25rem;
  border: 1px solid var(--border);
  border-radius: var(--radius);
  background: var(--popover);
}

.report-bar p { margin: 0; font-weight: 600 }
.report-bar fieldset { gap: 0.5rem; padding: 0; border: 0 }

.report-bar.in-use {
  position: sticky;
  bottom: 4.5rem;
  border-color: var(--ring);
  box-shadow: 0 4px 24px #0004;
}

@media (min-width: 48rem) {
  .step { grid-template-columns: minmax(0, 3fr) repeat(3, minmax(0, 4fr)) }
  .for-online { grid-column: 2 }
  .for-phone { grid-column: 3 }
  .for-counter { grid-column: 4 }
  .report-bar.in-use { bottom: 1rem }
}
