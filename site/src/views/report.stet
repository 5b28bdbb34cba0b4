// The final list in words. The screen and the spreadsheet are both made from these lines.
import csv
import fields
import ../rules/ballot { ProposalId }
import ../rules/outcomes { Outcome }
import ../rules/panel { Panel }
import ../rules/results { Results }
import ../rules/rulings { Ruling }
import ../rules/verdicts { Verdict, verdicts_of }
import ./words { list_text, moved_text, passed_over_text, place_text, readers_text }

pub data Line {
  id: Int,
  place: Text,
  title: Text,
  detail: Text,
  // This is none for a proposal that's unranked.
  outcome: Outcome? = none,
  recounts: List<Outcome> = [],
  is_fragile: Bool = false,
  finding: Text = "",
  chairs_note: Text = "",
  // The rest are filled in only if there's a budget.
  asked: Int? = none,
  awarded: Int = 0,
  offered: Int? = none,
  offer_reason: Text = "",
  passed_over: Text? = none,
}

pub Line is fields.Fields

// Gives the chair's moves, and then any offer.
pub fn Line.note(self, write_amount: fn(Int) -> Text) -> Text {
  offered = @offered else return @chairs_note
  offer = "Offered {write_amount(offered)}: “{@offer_reason}”"
  if @chairs_note.is_empty() { offer } else { "{@chairs_note}. {offer}" }
}

pub fn report(panel: Panel, results: Results) -> List<Line> {
  // There's a line for each verdict, and so for each card on the board, and then for the unranked.
  spec verdicts = verdicts_of(panel)
  claim result.size == verdicts.size + results.unranked.size
  claim every at, id in results.unranked {
    result[verdicts.size + at].id == Int(id) and result[verdicts.size + at].outcome is none
  }

  claim every line in result {
    panel.proposals.get(ProposalId(line.id))?.title == line.title
  }

  claim if panel.budget is not none {
    every line in result {
      line.awarded == results.share(ProposalId(line.id)).award()
        and line.asked == panel.proposals.get(ProposalId(line.id))?.amount
    }
  }

  // A card's line has its own results, and is flagged just if some recount gives another.
  claim every at, verdict in verdicts {
    result[at].id == Int(verdict.id)
      and result[at].outcome == verdict.outcome
      and result[at].recounts == verdict.recounts.map(((_, outcome)) => outcome)
      and result[at].is_fragile
        == any (_, outcome) in verdict.recounts { outcome != verdict.outcome }
  }

  ranked = verdicts_of(panel).map(verdict => Line {
    ..plain_line(panel, results, verdict.id),
    outcome: verdict.outcome,
    recounts: verdict.recounts.map(((_, outcome)) => outcome),
    is_fragile: not verdict.depends_on().is_empty(),
    finding: followed_by(
      finding(verdict, is_chairs_decision: is_by_the_chair(panel, results, verdict.id)),
      readers_text(panel, results, verdict.id),
    ),
    chairs_note: chairs_note(results, verdict.id),
  })

  ranked + results.unranked.map(id => plain_line(panel, results, id))
}

fn plain_line(panel: Panel, results: Results, id: ProposalId) -> Line {
  proposal = panel.proposals.get(id) else panic("the results are this panel's")
  line = Line {
    id: Int(id),
    place: place_text(results.lineup, id),
    title: proposal.title,
    detail: proposal.detail,
    finding: readers_text(panel, results, id) else "No judge ranked it",
  }

  if panel.budget is none { return line }
  Line {
    ..line,
    asked: proposal.amount,
    awarded: results.share(id).award(),
    offered: panel.offers.get(id)?.amount,
    offer_reason: panel.offers.get(id)?.reason else "",
    passed_over: passed_over_text(results.share(id)),
  }
}

fn is_by_the_chair(panel: Panel, results: Results, id: ProposalId) -> Bool {
  results.is_chairs_decision(id)
    or (panel.offers.has(id)
      and panel.proposals.get(id)?.amount is some(asked)
      and results.needs_its_offer(id, asked))
}

fn finding(verdict: Verdict, is_chairs_decision: Bool = false) -> Text {
  var parts = List<Text>()
  if is_chairs_decision { parts.push("By the chair's decision") }
  if verdict.outcome == :wins {
    judges = verdict.depends_on()
    if not judges.is_empty() {
      parts.push("Depends {list_text(judges.map(it => "on {it}"))}")
    }

    return if parts.is_empty() { "Wins without any one judge" } else { parts.join(". ") }
  }

  for other in Outcome.all {
    absent = verdict.recounts.filter(((_, outcome)) => outcome == other).map(((judge, _)) => judge)
    if other == verdict.outcome or absent.is_empty() { continue }
    parts.push("{outcome_text(other)} without {list_text(absent, last_joint: "or")}")
  }

  parts.join(". ")
}

fn followed_by(text: Str, ending: Text?) -> Text {
  last = ending else return text
  if text.is_empty() { last } else { "{text}. {last}" }
}

fn chairs_note(results: Results, id: ProposalId) -> Text {
  reasons = results.rulings.filter(ruling => ruling.move.proposal == id).map(reason_text)
  if reasons.is_empty() {
    ""
  } else {
    "{moved_text(results.computed_rank(id))}: {reasons.join(", then ")}"
  }
}

fn reason_text(ruling: Ruling) -> Text {
  kind = if ruling.is_deciding { "decides" } else { "only reorders" }
  "“{ruling.move.reason}” ({kind})"
}

pub table outcome_text(outcome: Outcome?) -> Str {
  some(:wins)  => "Wins"
  some(:tied)  => "Dead heat"
  some(:loses) => "No award"
  none         => "Unranked"
}

// Amounts are plain digits, so that a spreadsheet in any language can add them up.
pub fn spreadsheet(lines: [Line], has_budget: Bool = false) -> Text {
  var sheet = csv.Writer.for_people(',', [:general, :words, :words])
  var headings: List<Text> = ["Place", "Proposal", "Detail", "Result"]
  if has_budget { headings.extend(["Asked", "Awarded"]) }
  sheet.write_row(headings + ["Without one judge", "The chair's moves"])
  for line in lines {
    var cells: List<Text> = [line.place, line.title, line.detail, outcome_text(line.outcome)]
    if line.asked is some(asked) { cells.extend(["{asked}", "{line.awarded}"]) }
    sheet.write_row(cells + [line.finding, line.note(amount => "{amount}")])
  }

  // Excel needs this mark to read the file as UTF-8.
  "\u{feff}{sheet.take_text()}"
}
