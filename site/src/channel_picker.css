.channel-picker {
  display: grid;
  grid-template-columns: repeat(auto-fit, minmax(min(15rem, 100%), 1fr));
  gap: 0.5rem;
  padding: 0;
  border: 0;
}

legend { margin-bottom: 0.5rem; padding: 0; font-weight: 600 }

.choice {
  display: flex;
  align-items: center;
  gap: 0.6rem;
  padding: 0.7rem 0.9rem;
  border: 1px solid var(--border);
  border-radius: var(--radius);
  background: var(--card);
  color: inherit;
  text-decoration: none;
  cursor: pointer;
}

.choice:hover { border-color: var(--input) }
.choice.ticked { border-color: var(--primary); box-shadow: 0 0 0 1px var(--primary) }
.choice > :global(svg) { margin-inline-start: auto; color: var(--channel) }
input { margin: 0 }
.box { display: flex }
.ticked .box { color: var(--primary) }
