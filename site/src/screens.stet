// Which of the panel's screens is showing.
import storage
import ./rules/panel { JudgeId }
import ./session

pub table Screen | label: Str {
  proposals      | "Proposals"
  ballots        | "Ballots"
  board          | "Board"
  pairs          | "Pairs"
  final_list     | "Final list"
}

// Each tab keeps its own, so that one can be on a projector while the chair works in another.
live chosen = storage.slot<Text>("screen", "", area: :tab)

pub live current = Screen.from_name(@chosen.value)
  else if session.is_ranking { :ballots } else { :board }

pub fn go_to(screen: Screen) { @chosen.set(screen.name) }

// This is the judge who's ranking on this device. It isn't saved, so a reload hides their ballot.
pub var voter: JudgeId? = none

pub fn show_ballot(judge: JudgeId) { @voter = judge }

pub fn hide_ballot() { @voter = none }

// Another tab may close this ballot. It mustn't pop up again if it's later reopened.
task leave_closed_ballot {
  run while @voter is some(judge) and session.panel.open_ballot(judge) is none

  @voter = none
}

task leave_replaced_panel {
  restart on session.panel.id

  @voter = none
}
