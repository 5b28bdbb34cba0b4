.details { width: min(32rem, 100vw); max-width: none }
header { display: flex; align-items: start; gap: 0.5rem }
hgroup { flex: 1; min-width: 0; overflow-wrap: anywhere }
.money { display: flex; align-items: center; justify-content: space-between; gap: 0.5rem }

.spread { display: grid; gap: 0.2rem; margin: 0; font-size: 0.875rem }
.spread > div { display: grid; grid-template-columns: 6rem 1fr }
dd { display: flex; flex-wrap: wrap; align-items: center; gap: 0.25rem; margin: 0; color: var(--muted-foreground) }
i { width: 0.9rem; height: 0.9rem; border-radius: 50%; background: var(--tone) }
