// Which of the panel's screens is showing.
import storage
import ./session

pub table Screen | label: Str {
  ballots        | "Ballots"
  board          | "Board"
  pairs          | "Pairs"
  final_list     | "Final list"
}

// Each tab keeps its own, so that one can be on a projector while the chair works in another.
live chosen = storage.slot<Text>("screen", "", area: :tab)

pub live current = Screen.from_name(@chosen.value)
  else if session.is_ranking { :ballots } else { :board }

pub fn go_to(screen: Screen) { @chosen.set(screen.name) }
