ul { display: grid; grid-template-columns: repeat(auto-fill, minmax(min(16rem, 100%), 1fr)); gap: 0 1.5rem; margin: 0; padding: 0 }
.proposal { display: flex; align-items: center; padding-block: 0.5rem; border-bottom: 1px solid var(--border) }
section > form { max-width: none; gap: 0.5rem }
form > small { margin: 0 }
textarea { min-height: 6rem }
.leftovers { display: grid; gap: 0.2rem; font-size: 0.825rem }
.proposal .amount { padding-inline-end: 0.3rem }
