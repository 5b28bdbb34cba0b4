// Where the chair says how many judges have to read a proposal before it's ranked.
import ../rules/panel { ReadersNeeded }
import ../session
import ./questions { confirm }
import ./words { list_text }

// The entry is read as text, so that the field goes back to the number in force as soon as one is
// refused.
pub view ReadersField() {
  fn set_readers(typed: Str) {
    number = typed.to_int() else return
    need_readers(ReadersNeeded.of(number) else return)
  }

  <label>
    "Readers needed"
    <input
      type="number"
      min="1"
      value="{session.panel.readers_needed}"
      on.change={set_readers(value)}
    />
  </label>
  <p>
    "A proposal is ranked only if at least this many judges put it in a tier, or it beats every rival head to head."
  </p>
}

action need_readers(count: ReadersNeeded) {
  skip if running

  if session.set_readers_needed(count, []) { return }

  // Another tab may move a card while the question is up.
  loop {
    lost = session.panel.moves_lost_at(count)
    cards = session.panel.proposals.keys().filter(id => lost.any(move => move.proposal == id))
    moves = if lost.size == 1 { "move" } else { "{lost.size} moves" }
    those = if cards.size == 1 { "that card" } else { "those cards" }
    if not await confirm(
      "Withdraw the {moves} of {list_text(cards.map(id => session.title_of(id)))}?",
      detail: "Needing {count} readers would leave {those} unranked. If you cancel, the number stays as it is.",
      accept: if lost.size == 1 { "Withdraw it" } else { "Withdraw them" },
      is_destructive: true,
    ) {
      return
    }

    if session.set_readers_needed(count, lost) { return }
  }
}
