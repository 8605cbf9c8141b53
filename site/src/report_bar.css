.report-bar {
  padding: 0.75rem 1.25rem;
  border: 1px solid var(--border);
  border-radius: var(--radius);
  background: var(--popover);
}

.report-bar p { margin: 0; font-weight: 600 }
.report-bar fieldset { gap: 0.5rem; padding: 0; border: 0 }

.report-bar.in-use {
  position: sticky;
  bottom: 4.5rem;
  border-color: var(--ring);
  box-shadow: 0 4px 24px #0004;
}

@media (min-width: 48rem) {
  .report-bar.in-use { bottom: 1rem }
}
