.entry { display: grid; grid-template-columns: 2.25rem minmax(0, 1fr); align-items: baseline }
.entry > b { font: 700 1.05rem var(--font-heading); font-variant-numeric: lining-nums }
.chairs-note { color: var(--chair); font-size: 0.8rem }

.finding { color: var(--muted-foreground) }
.fragile { color: var(--close); font-weight: 600 }

.recount { display: inline-block; width: 2.6rem; border-radius: 1rem; color: var(--muted-foreground); text-align: center }
.recount-wins { --flag: var(--primary-text); color: var(--flag) }
.recount-tied { --flag: var(--close) }
.recount-loses { --flag: var(--divided) }
.differs { background: color-mix(in srgb, var(--flag) 16%, var(--surface)); color: var(--flag); font-size: 0.75rem; font-weight: 700 }

/*
 * A heading can't be given a class, so columns are found by position. The table marks Asked and
 * Awarded as .numeric. Of the others, the first is Proposal, the second is Finding, and the rest are
 * the judges', with a budget or without.
 */

/* A table leaves a wide gap after a column of numbers, which Finding needs. */
.with-amounts :global(:is(th, td):nth-child(2 of :not(.numeric))) { padding-inline-start: 1rem }

@media print {
  /* Paper can't be scrolled, so the judges' names are turned on their sides, over narrow columns. */
  section :global(:is(th, td):nth-child(n + 3 of :not(.numeric))) { padding-left: 0; padding-right: 0; text-align: center }
  section :global(th:nth-child(n + 3 of :not(.numeric))) { height: 7rem; writing-mode: vertical-rl; font-size: 0.7rem; line-height: 1; text-align: end }
  .recount { width: 1.05rem; font-size: 0.6rem }

  /* The other headings stay just above the rows. */
  section :global(th:is(.numeric, :nth-child(-n + 2 of :not(.numeric)))) { padding-bottom: 0.3rem; vertical-align: bottom }
  section :global(tr) { break-inside: avoid }

  /* Proposal, the amounts and Finding fit beside twenty judges only in smaller type, and a wider box. */
  .with-amounts .box { margin-inline: -0.5rem; padding-inline: 0.4rem }
  .with-amounts :global(:is(th, td):is(.numeric, :nth-child(-n + 2 of :not(.numeric)))) { min-width: 0; padding-inline: 0.25rem; font-size: 0.7rem }
  .with-amounts :global(:is(th, td):nth-child(2 of :not(.numeric))) { padding-inline-start: 1.1rem }
  .with-amounts .entry { grid-template-columns: 1.6rem minmax(4.75rem, 1fr) }
  .with-amounts .entry :is(b, small, p) { font-size: inherit }
  .with-amounts .finding { display: block; min-width: 4rem }
}
