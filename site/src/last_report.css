.undo-offer { display: contents }

.last-report {
  display: flex;
  flex-basis: 100%;
  align-items: center;
  justify-content: space-between;
  gap: 1rem;
  min-width: 0;
  padding-bottom: 0.75rem;
  border-bottom: 1px solid var(--border);
}

.last-report p { min-width: 0; margin: 0 }
.last-report button { flex: none }

/* The bar stays on the screen, so a long note gets one line. The tiles have all of it. */
.last-report small {
  display: block;
  overflow: hidden;
  color: var(--muted-foreground);
  text-overflow: ellipsis;
  white-space: nowrap;
}
