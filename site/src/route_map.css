.route-map { --lane: 3.25rem; --stop: 2.25rem; --line: 6px; padding: 0; list-style: none }

li {
  display: grid;
  grid-template-columns: calc(3 * var(--lane)) minmax(0, 1fr);
  column-gap: calc(var(--lane) / 3);
  margin: 0;
  break-inside: avoid;
  print-color-adjust: exact;
}

.lanes { display: grid; grid-template-columns: repeat(3, 1fr); direction: ltr }
.lane { position: relative; display: flex; justify-content: center }

.lane::before {
  content: "";
  position: absolute;
  inset-block: 0;
  width: 2px;
  background: var(--border);
}

.lane.taken::before { width: var(--line); background: var(--channel) }
li:last-child .lanes:has(+ .directions) .lane::before { display: none }

.lane.waiting::before {
  width: var(--line);
  background: repeating-linear-gradient(var(--channel) 0 6px, transparent 6px 12px);
}

.stop {
  position: relative;
  display: grid;
  place-items: center;
  width: var(--stop);
  height: var(--stop);
  border: 2px solid;
  border-radius: 50%;
  background: var(--background);
  color: var(--channel);
  font-size: calc(var(--stop) * 0.44);
}

.taken .stop { border-color: var(--channel); background: var(--channel); color: var(--background) }
.stop.is-unconfirmed { border-style: dashed; color: var(--warning) }
.stop.is-broken { background: var(--destructive-soft); color: var(--destructive) }
.stop.ruled-out { background: var(--muted); color: var(--input) }

.stop:is(.is-broken, .ruled-out)::after {
  content: "";
  position: absolute;
  width: 100%;
  border-top: 2px solid;
  rotate: -45deg;
}

.bend { width: 100%; height: 3.5rem; overflow: visible }

.bend path {
  fill: none;
  stroke: var(--input);
  stroke-width: var(--line);
  vector-effect: non-scaling-stroke;
}

.switch, .wait {
  display: flex;
  align-items: center;
  gap: 0.5rem;
  place-self: start;
  margin: 0;
  padding: 0.3rem 0.8rem;
  border-radius: 1rem;
  background: var(--foreground);
  color: var(--background);
  font-size: 0.875rem;
  font-weight: 600;
}

.wait { margin-bottom: 1.5rem; background: var(--warning-soft); color: var(--foreground) }
.wait :global(svg) { flex: none }

.directions { display: grid; gap: 0.5rem; padding-block: 0.3rem 1.75rem; overflow-wrap: anywhere }
.directions > * { margin: 0 }
h3 { font-size: 1.125rem }

.way-in {
  display: grid;
  justify-items: start;
  padding: 0.7rem 1rem;
  border-radius: var(--radius);
  background: color-mix(in oklab, var(--channel) 10%, var(--background));
}

.way-in strong { color: var(--channel) }
.way-in .contact { font-size: 1.0625rem }
.way-in small { color: var(--muted-foreground) }

.opening-hours { margin: 0; padding: 0; border: 0; font-size: 0.875rem }
.opening-hours[open] { flex-basis: 100% }
.opening-hours summary { width: fit-content; padding: 0; color: var(--muted-foreground); font-weight: 400 }

.other-option {
  display: flex;
  flex-wrap: wrap;
  align-items: center;
  gap: 0 0.75rem;
  font-size: 0.875rem;
}

.other-option :global(.channel-tag) { min-width: 5.25rem }
.other-option :global(.option-state) { display: contents }

/* Lines that wrap stay clear of the channel's name. */
@media (min-width: 40rem) {
  .other-option { padding-inline-start: 6rem }
  .other-option :global(.channel-tag) { margin-inline-start: -6rem }
}

@media (max-width: 40rem) {
  .route-map { --lane: 1.8rem; --stop: 1.6rem; --line: 4px }
  .directions { padding-top: 0 }
}
