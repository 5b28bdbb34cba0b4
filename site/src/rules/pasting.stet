// Reads proposals from typed lines, or from rows that were copied out of a spreadsheet.
import csv
import unicode
import ./money { AmountProblem, read_amount }
import ./panel { Name, Proposal, cell_joint, is_same_name }

// A row's first cell is the title, and any others are its detail. A tab or a bar ends a cell.
pub fn read_proposals(text: Str) -> List<Proposal> { rows_of(text).filter_map(read_row) }

// A spreadsheet quotes a cell that has a line break. Typed quotes may not pair up, and are then
// plain text.
fn rows_of(text: Str) -> List<List<Text>> {
  repaired = csv.repair(text, '\t', csv.Leniency { quotes: :allow_stray })
  csv.rows(repaired, '\t') catch _ {
    text.lines().map(line => line.split('\t').list().map(cell => "{cell}"))
  }
}

// Blank cells are left out.
fn cells_of(row: [Text]) -> List<Text> {
  var cells = List<Text>()
  for cell in row.join("|").split('|') {
    if not unicode.trim(cell).is_empty() { cells.push(unicode.trim(cell).words().list().join(" ")) }
  }

  cells
}

fn read_row(row: List<Text>) -> Proposal? { proposal_of(cells_of(row)) }

fn proposal_of(cells: [Text]) -> Proposal? {
  Proposal { title: try Name.of(try cells.first()), detail: cells[1..].join(cell_joint) }
}

// A title is `taken` if a proposal with another detail has it. It's only `repeated` if an earlier
// row of the same paste has it, and their details agree.
pub type RowProblem = amount(AmountProblem) | taken | repeated
pub data Leftover { line: Text, problem: RowProblem }

// With a budget, a row's last cell is its amount. Returns the requests, each of which is new or
// matches a listed proposal, and the rows that have to be corrected first.
pub fn read_requests(text: Str, listed: [Proposal] = []) -> (List<Proposal>, List<Leftover>) {
  var requests = List<Proposal>(), leftovers = List<Leftover>()
  for row in rows_of(text) {
    var cells = cells_of(row)
    if proposal_of(cells) is none { continue }

    // An amount that was left blank still counts as a cell, or the one before would be read as
    // money.
    if row.join("|").cut_last('|').1 is some(last) and unicode.trim(last).is_empty() {
      cells.push("")
    }

    line = "{cells.join(" | ").trim()}"
    request = request_of(cells) catch problem {
      leftovers.push(Leftover { line, problem: :amount(problem) })
      continue
    }

    if is_taken(request, listed) or is_taken(request, requests) {
      leftovers.push(Leftover { line, problem: :taken })
    } else if requests.any(earlier => earlier.matches(request)) {
      leftovers.push(Leftover { line, problem: :repeated })
    } else {
      requests.push(request)
    }
  }

  (requests, leftovers)
}

fn is_taken(request: Proposal, others: [Proposal]) -> Bool {
  others.any(other => is_same_name(other.title, request.title) and not other.matches(request))
}

fn request_of(cells: [Text]) -> Proposal {
  proposal = proposal_of(cells[..cells.size - 1]) else fail AmountProblem.missing
  Proposal { ..proposal, amount: read_amount(cells[cells.size - 1]) }
}

pub fn write_proposals(proposals: [Proposal]) -> Text {
  proposals
    .map(it => if it.detail.is_empty() { "{it.title}" } else { "{it.title} | {it.detail}" })
    .join("\n")
}

expect read_proposals("\n | \n").is_empty()

expect read_proposals(" Apiary | Ana \r\n\nBakery\tBen\t$500\nChoir") == [
  Proposal { title: "Apiary", detail: "Ana" },
  Proposal { title: "Bakery", detail: "Ben · $500" },
  Proposal { title: "Choir" },
]
