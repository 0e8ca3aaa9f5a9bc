.days { display: flex; justify-content: center; gap: 0.4rem; margin: 0; padding: 3px; border: 0; box-shadow: none }

.days :global([role=tab]) {
  display: flex;
  flex: 0 1 10.5rem;
  align-items: center;
  justify-content: center;
  gap: 0.55rem;
  height: auto;
  margin: 0;
  padding: 0.45rem 0.4rem;
  border: 0;
  border-radius: 12px;
  background: color-mix(in srgb, var(--paper) 70%, transparent);
  box-shadow: none;
  color: var(--foreground);
}

.days :global([role=tab][aria-selected=true]) { background: var(--primary); color: var(--primary-foreground) }

.day { display: grid; line-height: 1.2; text-align: start }
.day b { font: 700 1.05rem var(--font-heading) }
.day small { font-size: 0.75rem; color: inherit }

.shown-day { margin: 0; padding: 0.25rem 0 0 }

/* These go by the moor's width, which is also small when it only just fits beside the panels. A tab
   starts with room for any perch, so that marking one doesn't wrap the row and shift the moor. */
@container (width <= 34.5rem) {
  .days { flex-wrap: wrap; gap: 0.25rem }
  .days :global([role=tab]) { flex: 1 0 4.3rem; flex-direction: column; gap: 0.1rem; max-width: 10.5rem; padding-inline: 0 }
  .day { text-align: center }
  .day b { font-size: 0.9rem }
  .day small { font-size: 0.68rem }
}

/* Four days go two by two. */
@container (width < 19rem) {
  .days:has(> :global(:nth-child(4))) :global([role=tab]) { flex-basis: 40% }
}
