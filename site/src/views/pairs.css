.heat-map { grid-template-columns: minmax(min-content, 1fr); gap: 1px; overflow-x: auto; overflow-wrap: normal }
.heat-row { display: flex; gap: 1px; font-size: 0.7rem; line-height: 1.35rem }
.heat-row > * { flex: 1; width: 1.3rem; min-width: 1.3rem; max-width: 3rem; border-radius: 2px; text-align: center }

.heat-row > :first-child {
  display: block;
  flex: none;
  width: 11rem;
  max-width: none;
  min-height: 0;
  overflow: hidden;
  font-size: 0.8rem;
  text-align: start;
  text-overflow: ellipsis;
  white-space: nowrap;
}

b { display: inline-block; width: 1.6rem }
.heading { color: var(--muted-foreground); font-size: 0.65rem }
.last-winner { margin-bottom: 2px; padding-bottom: 3px; border-bottom: 2px solid var(--foreground) }
.winner > :first-child { background: color-mix(in srgb, var(--primary) 12%, var(--surface)); color: var(--primary-text); font-weight: 600 }

.cell { background: var(--muted); cursor: default }
.cell:hover { outline: 2px solid var(--foreground) }
.won { background: color-mix(in srgb, light-dark(#159c8a, #12877a) var(--depth), var(--surface)) }
.lost { background: color-mix(in srgb, light-dark(#ec7a33, #bd5a1c) var(--depth), var(--surface)) }

ol { display: grid; gap: 0.4rem; margin: 0; padding-inline-start: 1.2rem; font-size: 0.825rem }

@media print {
  .heat-map { grid-template-columns: minmax(0, 1fr) }
  .heat-row { font-size: 0.6rem }
  .heat-row > * { min-width: 0 }
}
