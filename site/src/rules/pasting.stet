// Adds proposals from typed lines, or from rows that were copied out of a spreadsheet.
import unicode
import ./money { AmountProblem, read_amount }
import ./panel { Panel, Proposal, is_same_name }
import ./rows { Row, cells_of, read_rows }

// This stands between the cells of a detail.
const cell_joint = " · "

// Without a budget, a row is a `duplicate` if its title is in use at all. With one, the title is
// `taken` if a proposal with another detail has it. It's only `repeated` if an earlier row of the
// same paste has it, and their details agree.
pub type RowProblem = duplicate | amount(AmountProblem) | taken | repeated
pub data Leftover { line: Text, problem: RowProblem }

// Returns the rows that have to be corrected first, or none if the discussion has begun.
pub fn add_paste(edit panel: Panel, text: Str, has_budget: Bool) -> List<Leftover>? {
  (accepted, leftovers) = read_paste(text, has_budget, listed: panel.proposals.values())
  for proposal in accepted {
    if has_budget and set_matching_amount(edit panel, proposal) { continue }
    _ = try panel.add_proposal(proposal)
  }

  leftovers
}

// Returns the proposals that are new or match a listed one, and the rows that stay in the box.
fn read_paste(
  text: Str,
  has_budget: Bool,
  listed: [Proposal] = [],
) -> (List<Proposal>, List<Leftover>) {
  by_title = Map.of(listed, proposal => (unicode.name_key(proposal.title), proposal))
  var accepted = Map<Text, Proposal>(), leftovers = List<Leftover>()
  for row in read_rows(text) {
    proposal = proposal_of(row, has_budget) catch problem {
      leftovers.push(Leftover { line: line_of(row, has_budget), problem: :amount(problem) })
      continue
    }

    title = unicode.name_key(proposal.title)
    if title_problem(proposal, by_title.get(title), accepted.get(title), has_budget)
        is some(problem) {
      leftovers.push(Leftover { line: line_of(row, has_budget), problem })
    } else {
      accepted[title] = proposal
    }
  }

  (accepted.values(), leftovers)
}

// The cells after the title are the detail, except that with a budget the last is the amount.
fn proposal_of(row: Row, has_budget: Bool) -> Proposal {
  if not has_budget {
    return Proposal { title: row.title, detail: row.cells.join(cell_joint) }
  }

  // An amount that was left blank is missing, or the cell before it would be read as money.
  if row.ends_blank or row.cells.is_empty() { fail AmountProblem.missing }
  last = row.cells.size - 1
  Proposal {
    title: row.title,
    detail: row.cells[..last].join(cell_joint),
    amount: read_amount(row.cells[last]),
  }
}

// Writes a row that stays in the box, so that it gives the same proposal when it's read again.
fn line_of(row: Row, has_budget: Bool) -> Text {
  others = row.cells.join(if has_budget { " | " } else { cell_joint })
  line = if others.is_empty() { "{row.title}" } else { "{row.title} | {others}" }
  if has_budget and row.ends_blank { "{line} |" } else { line }
}

// `listed` and `earlier` are any that have the same title, in the panel and in this paste.
fn title_problem(
  pasted: Proposal,
  listed: Proposal?,
  earlier: Proposal?,
  has_budget: Bool,
) -> RowProblem? {
  if listed is none and earlier is none { return none }
  if not has_budget { return :duplicate }
  if listed is some(other) and not matches(other, pasted) { return :taken }
  if matches(try earlier, pasted) { :repeated } else { :taken }
}

// The titles are the same, and the details agree cell by cell, as far as the shorter goes.
fn matches(one: Proposal, other: Proposal) -> Bool {
  if not is_same_name(one.title, other.title) { return false }
  (own, others) = (detail_keys(one.detail), detail_keys(other.detail))
  shared = min(own.size, others.size)
  own[..shared] == others[..shared]
}

// A detail that was edited can have bars and runs of spaces, so it's read as a pasted one is.
fn detail_keys(detail: Str) -> List<Text> {
  cells_of(detail.replace(cell_joint, "|")).map(cell => unicode.name_key(cell))
}

// Sets only the amount of the proposal that the pasted one matches. Returns false if there's none,
// or the discussion has begun.
fn set_matching_amount(edit panel: Panel, pasted: Proposal) -> Bool {
  claim panel.differs_only_in_proposals(old panel)
  claim panel.proposals.keys() == (old panel).proposals.keys()
  claim result
    == (panel.stage == :ranking
      and any _, listed in (old panel).proposals { matches(listed, pasted) })
  claim every id, before in (old panel).proposals {
    panel.proposals.get(id)
      == if result and matches(before, pasted) {
        Proposal { ..before, amount: pasted.amount }
      } else {
        before
      }
  }

  matching = panel.proposals.filter((_, listed) => matches(listed, pasted)).keys()
  if panel.stage != :ranking or matching.is_empty() { return false }
  panel.set_amounts(matching, pasted.amount)
  true
}
