ul { margin: 0; padding: 0 }
.judge { display: flex; flex-wrap: wrap; align-items: center; gap: 0.4rem 0.6rem; padding-block: 0.6rem; border-bottom: 1px solid var(--border) }
.judge > div { display: grid; flex: 1 1 5rem; justify-items: start; min-width: 0 }
progress { width: 100% }

/* A row with three buttons has no room for them beside the name. */
@media (max-width: 30rem) {
  .judge { justify-content: end }
  .judge:has(> :nth-child(5)) > div { flex-basis: 75% }
}
