.entry { display: grid; grid-template-columns: 2.25rem minmax(0, 1fr); align-items: baseline }
.entry > b { font: 700 1.05rem var(--font-heading); font-variant-numeric: lining-nums }
.chairs-note { color: var(--chair); font-size: 0.8rem }

.finding { color: var(--muted-foreground) }
.fragile { color: var(--close); font-weight: 600 }

.recount { display: inline-block; width: 2.6rem; border-radius: 1rem; color: var(--muted-foreground); text-align: center }
.recount-wins { --flag: var(--primary-text); color: var(--flag) }
.recount-tied { --flag: var(--close) }
.recount-loses { --flag: var(--divided) }
.differs { background: color-mix(in srgb, var(--flag) 16%, var(--surface)); color: var(--flag); font-size: 0.75rem; font-weight: 700 }

/* Paper can't be scrolled, so the judges' names are turned on their sides, over narrow columns. */
@media print {
  section :global(:is(th, td):nth-child(n + 3)) { padding-left: 0; padding-right: 0; text-align: center }
  section :global(th:nth-child(n + 3)) { height: 7rem; writing-mode: vertical-rl; font-size: 0.7rem; line-height: 1; text-align: end }
  section :global(tr) { break-inside: avoid }
  .recount { width: 1.05rem; font-size: 0.6rem }
}
