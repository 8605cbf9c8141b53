.hero {
  --gap: 1.5rem;
  padding: clamp(1.25rem, 4vw, 2.5rem);
  border-radius: calc(var(--radius) * 2);
  background: var(--selected);
}

.hero h1 { font-size: clamp(1.75rem, 4vw, 2.5rem); line-height: 1.15 }
.hero p { max-width: 42rem; margin-top: 0.5rem; font-size: 1.0625rem }

.finder {
  display: flex;
  flex-wrap: wrap;
  align-items: center;
  justify-content: space-between;
  gap: 0.75rem;
  margin-top: 1rem;
}

.finder hgroup { flex: 100 1 auto; margin: 0 }
.finder input { flex: 1 1 21rem; width: auto }

.tiles { padding: 0; list-style: none }

.task-card {
  position: relative;
  display: flex;
  flex-direction: column;
  gap: 0.4rem;
  margin: 0;
  overflow-wrap: anywhere;
}

.task-card:hover { border-color: var(--primary) }
.task-card h3 { margin: 0; font-size: 1.1875rem }
.task-card p { flex: 1; margin: 0 0 0.5rem }

/* The title's link covers the whole card. */
.task-card a::after { content: ""; position: absolute; inset: 0 }

.preview {
  display: flex;
  flex-wrap: wrap;
  align-items: center;
  gap: 0.15rem 0.4rem;
  padding-top: 0.75rem;
  border-top: 1px solid var(--border);
  font-size: 0.875rem;
}

.preview small { margin-inline-start: auto }
.finish { flex-basis: 100% }
.finish.later { color: var(--warning) }
