.paper { --card-width: 9.5rem; outline: none }

main {
  display: grid;
  grid-template: "tiers dealer" auto "tiers pile" 1fr / minmax(0, 1fr) 24rem;
  align-items: start;
  gap: 1rem;
}

.tiers { grid-area: tiers }
.tier { min-height: 6rem }

.pile { grid-area: pile; max-height: max(16rem, 100dvh - 27rem); overflow-y: auto; border: 1px dashed var(--input); border-radius: 0.75rem }
.pile h3 { padding: 0.6rem 0.7rem 0 }

.dealer { grid-area: dealer }
.dealer hgroup { min-height: 3.75rem }
.dealer h2 { font-size: 1.5rem }
progress { width: 100% }

/* The buttons would look like places to drop a card. */
.is-holding .dealer > * { visibility: hidden }

.choices { display: grid; grid-template-columns: repeat(3, 1fr); gap: 0.35rem }
.choices button { justify-content: space-between; min-height: 2.75rem; padding-inline: 0.6rem; background: var(--tone); color: #fff; overflow-wrap: normal }
.choices button:hover { filter: brightness(1.12) }
kbd { border: 0; background: #0003; color: inherit }

@media (hover: none) {
  kbd { display: none }
}

@media (max-width: 62rem) {
  main { grid-template: "dealer" "tiers" "pile" / minmax(0, 1fr) }
  .pile { max-height: none }
}

@media (max-width: 36rem) {
  .masthead hgroup { flex-basis: 100% }
  .masthead .primary { margin-inline-start: auto }
}
