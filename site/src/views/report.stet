// The final list in words. The screen and the spreadsheet are both made from these lines.
import csv
import fields
import ../rules/ballot { ProposalId }
import ../rules/outcomes { Outcome }
import ../rules/panel { Offer, Panel }
import ../rules/results { Results }
import ../rules/rulings { Ruling }
import ../rules/verdicts { Verdict, verdicts_of }
import ./words { list_text, moved_text, passed_over_text, place_text, readers_text }

// `moves` is empty if the chair hasn't moved the card. There's an offer only with a budget.
pub data ChairsNote { moves: Text = "", offer: Offer? = none }

// The screen and the spreadsheet write an amount differently.
pub fn ChairsNote.text(self, write_amount: fn(Int) -> Text) -> Text {
  offer = @offer else return @moves
  followed_by(@moves, "Offered {write_amount(offer.amount)}: “{offer.reason}”")
}

pub data Line {
  id: Int,
  place: Text,
  title: Text,
  detail: Text,
  // This is none for a proposal that's unranked.
  outcome: Outcome? = none,
  recounts: List<Outcome> = [],
  is_fragile: Bool = false,
  finding: Text = "",
  chairs_note: ChairsNote = ChairsNote {},
  // The rest are filled in only if there's a budget.
  asked: Int? = none,
  awarded: Int = 0,
  passed_over: Text? = none,
}

pub Line is fields.Fields

pub fn report(panel: Panel, results: Results) -> List<Line> {
  // There's a line for each verdict, and so for each card on the board, and then for the unranked.
  spec verdicts = verdicts_of(panel)
  claim result.size == verdicts.size + results.unranked.size
  claim every at, id in results.unranked {
    result[verdicts.size + at].id == Int(id) and result[verdicts.size + at].outcome is none
  }

  claim every line in result {
    panel.proposals.get(ProposalId(line.id))?.title == line.title
  }

  claim if panel.budget is not none {
    every line in result {
      line.awarded == results.share(ProposalId(line.id)).award()
        and line.asked == panel.proposals.get(ProposalId(line.id))?.amount
    }
  }

  // A card's line has its own results, and is flagged just if some recount gives another.
  claim every at, verdict in verdicts {
    result[at].id == Int(verdict.id)
      and result[at].outcome == verdict.outcome
      and result[at].recounts == verdict.recounts.map(((_, outcome)) => outcome)
      and result[at].is_fragile
        == any (_, outcome) in verdict.recounts { outcome != verdict.outcome }
  }

  ranked = verdicts_of(panel).map(verdict => ranked_line(panel, results, verdict))
  ranked + results.unranked.map(id => unranked_line(panel, results, id))
}

fn ranked_line(panel: Panel, results: Results, verdict: Verdict) -> Line {
  found = finding(verdict, is_chairs_decision: results.is_chairs_decision(panel, verdict.id))
  Line {
    ..proposal_line(panel, results, verdict.id),
    outcome: verdict.outcome,
    recounts: verdict.recounts.map(((_, outcome)) => outcome),
    is_fragile: not verdict.depends_on().is_empty(),
    finding: followed_by(found, readers_text(panel, results, verdict.id)),
  }
}

fn unranked_line(panel: Panel, results: Results, id: ProposalId) -> Line {
  Line {
    ..proposal_line(panel, results, id),
    finding: readers_text(panel, results, id) else "No judge ranked it",
  }
}

// Fills in all that doesn't come from a verdict, and leaves the finding blank.
fn proposal_line(panel: Panel, results: Results, id: ProposalId) -> Line {
  proposal = panel.proposals.get(id) else panic("the results are this panel's")
  has_budget = panel.budget is not none
  Line {
    id: Int(id),
    place: place_text(results.lineup, id),
    title: proposal.title,
    detail: proposal.detail,
    chairs_note: ChairsNote {
      moves: moves_text(results, id),
      offer: if has_budget { panel.offers.get(id) } else { none },
    },
    asked: if has_budget { proposal.amount } else { none },
    awarded: results.share(id).award(),
    passed_over: passed_over_text(results.share(id)),
  }
}

fn finding(verdict: Verdict, is_chairs_decision: Bool = false) -> Text {
  var parts = List<Text>()
  if is_chairs_decision { parts.push("By the chair's decision") }
  if verdict.outcome == :wins {
    judges = verdict.depends_on()
    if not judges.is_empty() {
      parts.push("Depends {list_text(judges.map(it => "on {it}"))}")
    }

    return if parts.is_empty() { "Wins without any one judge" } else { parts.join(". ") }
  }

  for other in Outcome.all {
    absent = verdict.recounts.filter(((_, outcome)) => outcome == other).map(((judge, _)) => judge)
    if other == verdict.outcome or absent.is_empty() { continue }
    parts.push("{outcome_text(other)} without {list_text(absent, last_joint: "or")}")
  }

  parts.join(". ")
}

fn followed_by(text: Str, ending: Text?) -> Text {
  last = ending else return text
  if text.is_empty() { last } else { "{text}. {last}" }
}

fn moves_text(results: Results, id: ProposalId) -> Text {
  reasons = results.rulings.filter(ruling => ruling.move.proposal == id).map(reason_text)
  if reasons.is_empty() {
    ""
  } else {
    "{moved_text(results.computed_rank(id))}: {reasons.join(", then ")}"
  }
}

fn reason_text(ruling: Ruling) -> Text {
  kind = if ruling.is_deciding { "decides" } else { "only reorders" }
  "“{ruling.move.reason}” ({kind})"
}

pub table outcome_text(outcome: Outcome?) -> Str {
  some(:wins)  => "Wins"
  some(:tied)  => "Dead heat"
  some(:loses) => "No award"
  none         => "Unranked"
}

table Column  | heading: Str        | is_money: Bool {
  place       | "Place"             | false
  title       | "Proposal"          | false
  detail      | "Detail"            | false
  outcome     | "Result"            | false
  asked       | "Asked"             | true
  awarded     | "Awarded"           | true
  finding     | "Without one judge" | false
  chairs_note | "The chair's moves" | false
}

// Amounts are plain digits, so that a spreadsheet in any language can add them up.
fn Column.cell(self, line: Line) -> Text {
  match self {
    :place => line.place
    :title => line.title
    :detail => line.detail
    :outcome => outcome_text(line.outcome)
    :asked => line.asked.map(asked => "{asked}") else ""
    :awarded => "{line.awarded}"
    :finding => line.finding
    :chairs_note => line.chairs_note.text(amount => "{amount}")
  }
}

pub fn spreadsheet(lines: [Line], has_budget: Bool = false) -> Text {
  columns = Column.all.filter(column => has_budget or not column.is_money)
  var sheet = csv.Writer.for_people(',', [:general, :words, :words])
  sheet.write_row(columns.map(column => "{column.heading}"))
  for line in lines { sheet.write_row(columns.map(column => column.cell(line))) }

  // Excel needs this mark to read the file as UTF-8.
  "\u{feff}{sheet.take_text()}"
}
