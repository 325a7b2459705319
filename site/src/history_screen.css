.timeline { max-width: 54rem; padding: 0; list-style: none }

.timeline > li {
  position: relative;
  display: grid;
  grid-template-columns: 2rem minmax(0, 1fr) auto;
  gap: 0 0.9rem;
  margin: 0;
  padding-block-end: 1.1rem;
}

/* This is the line that joins each mark to the next. */
.timeline > li:not(:last-child)::before {
  content: "";
  position: absolute;
  inset-block: 2rem 0;
  inset-inline-start: 1rem;
  border-inline-start: 1px solid var(--border);
}

.mark { display: grid; place-items: center; width: 2rem; height: 2rem; border-radius: 50% }
.headline { max-width: none; padding-block-start: 0.35rem }
.timeline time { padding-block-start: 0.4rem; font-size: 0.85rem; color: var(--muted-foreground) }
.eyebrow { margin-block-start: 0 }

@media (width < 40rem) {
  .timeline > li { grid-template-columns: 2rem minmax(0, 1fr) }
  .timeline time { grid-column: 2; padding: 0 }
}
