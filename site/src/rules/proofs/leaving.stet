part of lineup

// These say what's left of the board when a card leaves it.

proof fn leaves_from(entries: [Entry], from: Int, exit: Int, to: Int) {
  require entries.all_distinct(entry => entry.id) and 0 <= from < entries.size
  require is_exit(entries, entries[from], exit, to)

  spec own = entries[from]
  spec staying = entries.without(from).filter(it => shares_place(it, own))
  claim left_behind(entries, own.id, to) == refilled(entries.without(exit), own, staying)
  claim staying.size == entries.without(exit).count(it => shares_place(it, own))
}

proof fn refilling(entries: [Entry], own: Entry, cards: [Entry]) {
  spec used = entries.count(it => shares_place(it, own))

  require used <= cards.size and every card in cards { shares_place(card, own) }

  spec filled = refilled(entries, own, cards)
  claim filled.filter(it => shares_place(it, own)) == cards[..used]
  claim filled.filter(it => not shares_place(it, own))
    == entries.filter(it => not shares_place(it, own))
  claim every at, entry in entries {
    if shares_place(entry, own) { shares_place(filled[at], own) } else { filled[at] == entry }
  }

  if entries.size > 0 { refilling(entries[..entries.size - 1], own, cards) }
}

// `others` is the board without the position `exit`, and with only level cards in new positions.
internal spec fn closes_up(entries: [Entry], others: [Entry], own: Entry, exit: Int) -> Bool {
  others.size == entries.size - 1 and every at, entry in others {
    spec was = entries[at + Int(at >= exit)]
    if shares_place(was, own) { shares_place(entry, own) } else { entry == was }
  }
}

internal proof fn others_close_up(entries: [Entry], from: Int, exit: Int, to: Int) {
  require entries.all_distinct(entry => entry.id) and 0 <= from < entries.size
  require is_exit(entries, entries[from], exit, to)

  spec own = entries[from]
  spec others = left_behind(entries, own.id, to)
  claim closes_up(entries, others, own, exit)
  claim is_permutation(others, entries.without(from))
  claim keeps_order(entries.without(from), others, own)

  spec staying = entries.without(from).filter(it => shares_place(it, own))
  leaves_from(entries, from, exit, to)
  refilling(entries.without(exit), own, staying)
  prove entries.without(exit).filter(it => not shares_place(it, own))
    == entries.filter(it => not shares_place(it, own))
  prove entries.without(from).filter(it => not shares_place(it, own))
    == entries.filter(it => not shares_place(it, own))
  permutation_partition(others, it => shares_place(it, own), it => not shares_place(it, own))
  permutation_partition(
    entries.without(from),
    it => shares_place(it, own),
    it => not shares_place(it, own),
  )
}

internal proof fn only_the_card_leaves(entries: [Entry], card: ProposalId, to: Int) {
  require entries.all_distinct(entry => entry.id)

  spec others = left_behind(entries, card, to)
  claim others.all_distinct(entry => entry.id)
  claim every entry in others { entry.id != card and entries.has(entry) }
  claim every entry in entries { entry.id == card or others.has(entry) }
  claim others.size == entries.size - Int(entries.any(entry => entry.id == card))
  claim if entries.find_where(entry => entry.id == card) is some(from) {
    keeps_order(entries.without(from), others, entries[from])
  }

  if entries.find_where(entry => entry.id == card) is some(from)
      and exit_of(entries, entries[from], to) is some(exit) {
    others_close_up(entries, from, exit, to)
    permutation_distinct(others, entries.without(from), entry => entry.id)
    permutation_has_same_items(others, entries.without(from))
  }
}
