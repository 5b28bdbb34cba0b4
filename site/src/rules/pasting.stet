// Reads proposals from typed lines, or from rows that were copied out of a spreadsheet.
import csv
import unicode
import ./panel { Name, Proposal }

// A row's first cell is the title, and any others are its detail. A tab or a bar ends a cell.
pub fn read_proposals(text: Str) -> List<Proposal> { rows_of(text).filter_map(read_row) }

// A spreadsheet quotes a cell that has a line break. Typed quotes may not pair up, and are then
// plain text.
fn rows_of(text: Str) -> List<List<Text>> {
  repaired = csv.repair(text, '\t', csv.Leniency { quotes: :allow_stray })
  csv.rows(repaired, '\t') catch _ {
    text.lines().map(line => line.split('\t').list().map(cell => "{cell}"))
  }
}

fn read_row(row: List<Text>) -> Proposal? {
  var cells = List<Text>()
  for cell in row.join("|").split('|') {
    if not unicode.trim(cell).is_empty() { cells.push(unicode.trim(cell).words().list().join(" ")) }
  }

  Proposal { title: try Name.of(try cells.first()), detail: cells[1..].join(" · ") }
}

pub fn write_proposals(proposals: [Proposal]) -> Text {
  proposals
    .map(it => if it.detail.is_empty() { "{it.title}" } else { "{it.title} | {it.detail}" })
    .join("\n")
}

expect read_proposals("\n | \n").is_empty()

expect read_proposals(" Apiary | Ana \r\n\nBakery\tBen\t$500\nChoir") == [
  Proposal { title: "Apiary", detail: "Ana" },
  Proposal { title: "Bakery", detail: "Ben · $500" },
  Proposal { title: "Choir" },
]
