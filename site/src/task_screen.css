.verdict {
  display: grid;
  gap: 0.25rem;
  padding: 1rem 1.25rem;
  border-radius: var(--radius);
  background: var(--muted);
}

.verdict > * { margin: 0 }
.verdict h2 { font-size: 1.375rem }
.verdict :is(button, .button) { margin-top: 0.5rem }
.has-route { background: var(--success-soft) }
.has-route h2 { color: var(--success) }
.later-route { background: var(--warning-soft) }
.later-route h2 { color: var(--warning) }
.no-route { background: var(--destructive-soft) }
.no-route h2 { color: var(--destructive) }

@media print { aside { display: none } }
