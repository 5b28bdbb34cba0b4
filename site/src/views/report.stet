// The final list in words. The screen and the spreadsheet are both made from these lines.
import csv
import fields
import ../rules/ballot { ProposalId }
import ../rules/lineup { Outcome, Ruling }
import ../rules/panel { Panel }
import ../rules/results { Results }
import ../rules/verdicts { Verdict, verdicts_of }
import ./words { list_text, moved_text, place_text }

pub data Line {
  id: Int,
  place: Text,
  title: Text,
  detail: Text,
  // This is none for a proposal that nobody ranked.
  outcome: Outcome? = none,
  recounts: List<Outcome> = [],
  is_fragile: Bool = false,
  finding: Text = "No judge ranked it",
  chairs_note: Text = "",
}

pub Line is fields.Fields

pub fn report(panel: Panel, results: Results) -> List<Line> {
  // There's a line for each verdict, and so for each card on the board, and then for the unranked.
  spec verdicts = verdicts_of(panel)
  claim result.size == verdicts.size + results.unranked.size
  claim every at, id in results.unranked {
    result[verdicts.size + at].id == Int(id) and result[verdicts.size + at].outcome is none
  }

  claim every line in result {
    panel.proposals.get(ProposalId(line.id))?.title == line.title
  }

  // A card's line has its own results, and is flagged just if some recount gives another.
  claim every at, verdict in verdicts {
    result[at].id == Int(verdict.id)
      and result[at].outcome == verdict.outcome
      and result[at].recounts == verdict.recounts.map(((_, outcome)) => outcome)
      and result[at].is_fragile
        == any (_, outcome) in verdict.recounts { outcome != verdict.outcome }
  }

  ranked = verdicts_of(panel).map(verdict => Line {
    ..plain_line(panel, results, verdict.id),
    outcome: verdict.outcome,
    recounts: verdict.recounts.map(((_, outcome)) => outcome),
    is_fragile: not verdict.depends_on().is_empty(),
    finding: finding(verdict, is_chairs_decision: results.is_chairs_decision(verdict.id)),
    chairs_note: chairs_note(results, verdict.id),
  })

  ranked + results.unranked.map(id => plain_line(panel, results, id))
}

fn plain_line(panel: Panel, results: Results, id: ProposalId) -> Line {
  proposal = panel.proposals.get(id) else panic("the results are this panel's")
  Line {
    id: Int(id),
    place: place_text(results.lineup, id),
    title: proposal.title,
    detail: proposal.detail,
  }
}

fn finding(verdict: Verdict, is_chairs_decision: Bool = false) -> Text {
  var parts = List<Text>()
  if is_chairs_decision { parts.push("By the chair's decision") }
  if verdict.outcome == :wins {
    judges = verdict.depends_on()
    if not judges.is_empty() {
      parts.push("Depends {list_text(judges.map(it => "on {it}"))}")
    }

    return if parts.is_empty() { "Wins without any one judge" } else { parts.join(". ") }
  }

  for other in Outcome.all {
    absent = verdict.recounts.filter(((_, outcome)) => outcome == other).map(((judge, _)) => judge)
    if other == verdict.outcome or absent.is_empty() { continue }
    parts.push("{outcome_text(other)} without {list_text(absent, last_joint: "or")}")
  }

  parts.join(". ")
}

fn chairs_note(results: Results, id: ProposalId) -> Text {
  reasons = results.rulings.filter(ruling => ruling.move.proposal == id).map(reason_text)
  if reasons.is_empty() {
    ""
  } else {
    "{moved_text(results.computed_rank(id))}: {reasons.join(", then ")}"
  }
}

fn reason_text(ruling: Ruling) -> Text {
  kind = if ruling.is_deciding { "decides" } else { "only reorders" }
  "“{ruling.move.reason}” ({kind})"
}

pub table outcome_text(outcome: Outcome?) -> Str {
  some(:wins)  => "Wins"
  some(:tied)  => "Dead heat"
  some(:loses) => "No award"
  none         => "Unranked"
}

pub fn spreadsheet(lines: [Line]) -> Text {
  var sheet = csv.Writer.for_people(',', [:general, :words, :words])
  sheet.write_row([
    "Place", "Proposal", "Detail", "Result", "Without one judge", "The chair's moves",
  ])
  for line in lines {
    sheet.write_row([
      line.place,
      line.title,
      line.detail,
      outcome_text(line.outcome),
      line.finding,
      line.chairs_note,
    ])
  }

  // Excel needs this mark to read the file as UTF-8.
  "\u{feff}{sheet.take_text()}"
}
