.result-card {
  display: grid;
  flex: 1;
  grid-template: 1fr auto / auto minmax(0, 1fr);
  align-self: stretch;
  gap: 0.3rem 0.45rem;
  min-width: 0;
}

.place {
  color: color-mix(in srgb, var(--tone) 70%, var(--foreground));
  font: 700 1.15rem/1 var(--font-heading);
  font-variant-numeric: lining-nums;
}

.offered { color: var(--chair) }
.passed-over, .few-readers { grid-column: 1 / -1 }

.card-foot { display: flex; grid-column: 1 / -1; align-items: end; gap: 0.2rem }
.card-foot button { flex: none; width: auto }

/* Flags that need a second line take it beside the bars, and never under them. */
.flags { display: flex; flex: 1; flex-wrap: wrap; justify-content: end; gap: 0.2rem; min-width: 0 }
.flag { white-space: normal }

.spread-bars { display: flex; align-items: end; gap: 2px; height: 1.5rem }
.spread-bars i { width: 6px; min-height: 1px; border-radius: 2px 2px 0 0; background: var(--tone) }

/* Three flags fit on a line only without their icons, and so do a long one and another. */
.flags:has(> :nth-child(3), > :is(.chair, .dead-heat) + *) :global(svg) { display: none }
