@import "stet/look";

@palette { color: #1d4f91 }

:root { --font-size: 1rem }

/* Each channel has a color of its own. Red, amber and green are kept for whether things work. */
.via-online { --channel: light-dark(#1d5fc2, #8ab8ff) }
.via-phone { --channel: light-dark(#8a3ab9, #d5a6f5) }
.via-counter { --channel: light-dark(#0b6e78, #63d2dc) }

.channel-tag {
  display: inline-flex;
  align-items: center;
  gap: 0.35em;
  color: var(--channel);
  font-weight: 600;
  white-space: nowrap;
}

/* Anything that an editor or staff wrote may be one long word. */
h1, h2, h3, h4, p, li, .outage label, dialog small { overflow-wrap: anywhere }
.guidance { white-space: pre-line }

.option-state { display: grid; justify-items: start; gap: 0.15rem; font-weight: 400 }
.option-state small { font-size: 0.875rem; color: var(--muted-foreground) }

.option-list {
  display: grid;
  grid-template-columns: repeat(auto-fill, minmax(min(18rem, 100%), 1fr));
  gap: 0.5rem;
  padding: 0;
  list-style: none;
}

.option-list .is-broken { background: var(--destructive-soft) }
.option-list .is-unconfirmed { background: var(--warning-soft) }

.option-list li {
  font-size: 0.875rem;
  overflow-wrap: anywhere;
  padding: 0.75rem 1rem;
  border-radius: var(--radius);
  background: var(--muted);
}

.blocked { --gap: 0.75rem; border-inline-start: 4px solid var(--destructive) }

nav .badge.danger { background: var(--destructive-fill); color: var(--destructive-foreground) }
.back-link { display: inline-flex; align-items: center; gap: 0.35em; width: fit-content }

.eyebrow {
  font-size: 0.8125rem;
  font-weight: 600;
  letter-spacing: 0.06em;
  text-transform: uppercase;
}

.affected { max-height: 9rem; margin-block: 0; overflow: auto; font-size: 0.875rem }
.outage .estimate { padding-inline-start: 1.75rem; font-size: 0.875rem }
.outage ul { max-height: 9rem; margin: 0; padding-inline-start: 2.75rem; overflow: auto; font-size: 0.875rem }
.step-row { --gap: 0.5rem; flex: 1; min-width: 0; padding-block: 0.5rem }
.step-dialog { width: 54rem }
.week { display: grid }
.option-hours { display: grid; justify-items: start; color: var(--muted-foreground); font-weight: 400 }
.option-hours:not(:empty) { margin-top: 0.35rem }
.status.closed { color: var(--foreground); white-space: normal; text-wrap: balance }
.timetable { align-content: start }
.timetable p, dialog .zone, .stack > .zone { margin-block: 0 }
.period { --gap: 0.5rem }
.period :is(select, input) { width: auto }
.period .field-error { order: 1; flex-basis: 100%; color: var(--destructive) }
.timetable-dialog { width: 36rem }

/* A mistake in the periods puts the focus on the first, so its message goes there too. */
.timetable-dialog fieldset > .field-error { order: -1 }

/* These dialogs scroll, and their buttons stay in view. */
.step-dialog, .timetable-dialog { padding-bottom: 0; scroll-padding-bottom: 7rem }

:is(.step-dialog, .timetable-dialog) footer {
  position: sticky;
  bottom: 0;
  order: 1;
  padding-bottom: 1.25rem;
  background: var(--popover);
}

@media (max-width: 34rem) {
  .period select { flex-basis: 100% }
  .period input[type=time] { flex: 1 1 0; min-width: 0; padding-inline: 0.4rem }
}

.offer-fields { --column-width: 11rem; --gap: 0.75rem; padding-inline-start: 1.75rem }
.empty .row { margin-top: 1rem }
.roomy { --gap: 1.75rem }

.with-sidebar {
  display: grid;
  grid-template-columns: minmax(0, 1fr);
  align-items: start;
  gap: 1.5rem 2.5rem;
}

@media (min-width: 60rem) {
  .with-sidebar { grid-template-columns: minmax(0, 1fr) 19rem }
  .with-sidebar > aside { position: sticky; top: 5rem; order: 1 }
}

.tiles {
  display: grid;
  grid-template-columns: repeat(auto-fill, minmax(min(21rem, 100%), 1fr));
  gap: 1rem;
}

.tiles.large { grid-template-columns: repeat(auto-fill, minmax(min(28rem, 100%), 1fr)) }

/* Toasts stay clear of the desk's report bar. */
.toasts { --toasts-inset: 4rem 1rem auto auto }

.short-form { max-width: 28rem }
.sign-in { width: 100%; max-width: 24rem; margin-inline: auto }
.signed-out { visibility: hidden }
.sign-in-again { width: 26rem; border: 0; background: none; box-shadow: none }
.sign-in-again[open] { display: grid; gap: 1rem }
.sign-in-again > .row { order: -1 }
.sign-in-again::backdrop { background: var(--background) }
