// Wording that several screens share.
import ../rules/ballot { ProposalId }
import ../rules/budget { Share }
import ../rules/lineup { Lineup }
import ../rules/panel { Panel }
import ../rules/readers { shortfall_of }
import ../rules/results { Results }
import ../rules/tally { Score }

pub const split_text = "Some judges rank it high, and others low"

// Gives "7" for a place, and "7=" for one that's shared.
pub fn place_text(lineup: Lineup, id: ProposalId) -> Text {
  (first, last) = lineup.places(id) else return "–"
  if first == last { "{first}" } else { "{first}=" }
}

// Says how many awards there are for the cards in a dead heat, or how much money.
pub fn awards_left_text(results: Results) -> Text {
  match results.prizes {
    :awards(count) => {
      left = count - results.lineup.entries.count(entry => results.outcome(entry.id) == :wins)
      "{left.with_noun("award", "awards")} left"
    }
    :budget(budget) => "{(budget.total - results.awarded()).with_commas()} left"
  }
}

pub fn spending_text(results: Results) -> Text? {
  :budget(budget) = results.prizes else return none
  awarded = "{results.awarded().with_commas()} of {budget.total.with_commas()} awarded"
  cutoff = if budget.cutoff is some(place) { " The cut-off is place {place}." } else { "" }
  "{awarded}, with {awards_left_text(results)}.{cutoff}"
}

pub fn passed_over_text(share: Share) -> Text? {
  :passed_over(left) = share else return none
  "Passed over with {left.with_commas()} left"
}

pub fn readers_text(panel: Panel, results: Results, id: ProposalId) -> Text? {
  shortfall = try shortfall_of(results.ballots, id, panel.readers_needed)
  "Read by {shortfall.readers} of the {shortfall.needed} needed"
}

pub fn unpriced_text(panel: Panel) -> Text {
  titles = panel.unpriced()
  verb = if titles.size == 1 { "has" } else { "have" }
  "With a budget, the discussion needs every amount, and {list_text(titles)} {verb} none."
}

pub fn moved_text(computed_rank: Int?) -> Text {
  if computed_rank is some(rank) { "Moved from {rank}" } else { "Added by the chair" }
}

pub fn score_text(score: Score) -> Text { "{score.higher}–{score.lower}" }

pub fn list_text(names: [Text], last_joint: Str = "and") -> Text {
  if names.size < 2 { return names.join("") }
  "{names[..names.size - 1].join(", ")} {last_joint} {names[names.size - 1]}"
}

expect list_text(["Ana"]) == "Ana"
expect list_text(["Ana", "Ben", "Cy"], last_joint: "or") == "Ana, Ben or Cy"
