// Reads proposals from typed lines, or from rows that were copied out of a spreadsheet.
import unicode
import ./money { AmountProblem, read_amount }
import ./panel { Name, Proposal, cell_joint }

// A row's first cell is the title, and any others are its detail. A tab or a bar ends a cell.
pub fn read_proposals(text: Str) -> List<Proposal> { rows_of(text).filter_map(read_row) }

// Each cell is judged by itself, so that a mark which is plain text affects no other.
fn rows_of(text: Str) -> List<List<Text>> {
  separator: u8 = if text.has('\t') { '\t' } else { '|' }
  var rows = List<List<Text>>(), row = List<Text>(), start = 0
  while start <= text.size {
    rest = text[start..]
    (cell, size) = quoted_cell(rest, separator) else plain_cell(rest, separator)
    row.push(cell)
    if rest.bytes.get(size) != separator { rows.push(replace(edit row, [])) }
    start += size + 1
  }

  rows
}

// Returns the cell that the text begins with, and how many bytes it takes up.
fn plain_cell(text: Str, separator: u8) -> (Text, Int) {
  size = text.bytes.find_where(byte => byte == separator or byte is '\n' | '\r') else text.size
  (text[..size], size)
}

// A spreadsheet quotes a cell that has a line break, and doubles the marks inside it. Returns none
// unless a pair of marks encloses the whole cell, with no separator between them.
fn quoted_cell(text: Str, separator: u8) -> (Text, Int)? {
  (before, some(_)) = plain_cell(text, separator).0.cut('"') else return none
  if not before.is_blank() { return none }
  body = text[before.size + 1..]
  closing = try closing_mark(body)
  (after, size) = plain_cell(body[closing + 1..], separator)
  if body[..closing].has(separator) or not after.is_blank() { return none }
  (body[..closing].replace(`""`, `"`), before.size + closing + 2 + size)
}

// Finds the first mark that isn't doubled.
fn closing_mark(text: Str) -> Int? {
  var at = 0
  loop {
    at += try text[at..].find('"')
    if not text[at..].starts_with(`""`) { return at }
    at += 2
  }
}

// Blank cells are left out.
fn cells_of(row: [Text]) -> List<Text> {
  var cells = List<Text>()
  for cell in row.join("|").split('|') {
    if not cell.is_blank() { cells.push(unicode.trim(cell).words().list().join(" ")) }
  }

  cells
}

fn read_row(row: List<Text>) -> Proposal? { proposal_of(cells_of(row)) }

fn proposal_of(cells: [Text]) -> Proposal? {
  Proposal { title: try Name.of(try cells.first()), detail: cells[1..].join(cell_joint) }
}

// A title is `taken` if a proposal with another detail has it. It's only `repeated` if an earlier
// row of the same paste has it, and their details agree.
pub type RowProblem = amount(AmountProblem) | taken | repeated
pub data Leftover { line: Text, problem: RowProblem }

// With a budget, a row's last cell is its amount. Returns the requests, each of which is new or
// matches a listed proposal, and the rows that have to be corrected first.
pub fn read_requests(text: Str, listed: [Proposal] = []) -> (List<Proposal>, List<Leftover>) {
  by_title = Map.of(listed, proposal => (unicode.name_key(proposal.title), proposal))
  var requests = Map<Text, Proposal>(), leftovers = List<Leftover>()
  for row in rows_of(text) {
    var cells = cells_of(row)
    if proposal_of(cells) is none { continue }

    // An amount that was left blank still counts as a cell, or the one before would be read as
    // money.
    if row.join("|").cut_last('|').1 is some(last) and last.is_blank() { cells.push("") }

    line = "{cells.join(" | ").trim()}"
    request = request_of(cells) catch problem {
      leftovers.push(Leftover { line, problem: :amount(problem) })
      continue
    }

    title = unicode.name_key(request.title)
    if clashes(request, by_title.get(title)) or clashes(request, requests.get(title)) {
      leftovers.push(Leftover { line, problem: :taken })
    } else if requests.has(title) {
      leftovers.push(Leftover { line, problem: :repeated })
    } else {
      requests[title] = request
    }
  }

  (requests.values(), leftovers)
}

fn clashes(request: Proposal, namesake: Proposal?) -> Bool {
  namesake is some(other) and not other.matches(request)
}

fn request_of(cells: [Text]) -> Proposal {
  proposal = proposal_of(cells[..cells.size - 1]) else fail AmountProblem.missing
  Proposal { ..proposal, amount: read_amount(cells[cells.size - 1]) }
}

pub fn write_proposals(proposals: [Proposal]) -> Text {
  write_lines(proposals.map(it => if it.detail.is_empty() {
    "{it.title}"
  } else {
    "{it.title} | {it.detail}"
  }))
}

// Joins lines that have bars between their cells. If any of their marks would then be read as a
// pair, the cells that begin with one are quoted.
pub fn write_lines(lines: [Text]) -> Text {
  plain = lines.join("\n")
  if rows_of(plain).map(row => row.join("|")) == lines { return plain }
  lines.map(line => line.split_text(" | ").map(escaped).join(" | ")).join("\n")
}

fn escaped(cell: Str) -> Text {
  if cell.starts_with(`"`) { `"` + cell.replace(`"`, `""`) + `"` } else { cell }
}

expect read_proposals("\n | \n").is_empty()

expect read_proposals(" Apiary | Ana \r\n\nBakery\tBen\t$500\nChoir") == [
  Proposal { title: "Apiary", detail: "Ana" },
  Proposal { title: "Bakery", detail: "Ben · $500" },
  Proposal { title: "Choir" },
]
