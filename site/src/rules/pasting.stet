// Reads proposals from typed lines, or from rows that were copied out of a spreadsheet.
import unicode
import ./panel { Name, Proposal }

// A line's first cell is the title, and any others are its detail. A tab or a bar ends a cell.
pub fn read_proposals(text: Str) -> List<Proposal> { text.lines().filter_map(read_line) }

fn read_line(line: Str) -> Proposal? {
  var cells = List<Text>()
  for cell in line.replace("\t", "|").split('|') {
    if not unicode.trim(cell).is_empty() { cells.push(unicode.trim(cell)) }
  }

  Proposal { title: try Name.of(try cells.first()), detail: cells[1..].join(" · ") }
}

pub fn write_proposals(proposals: [Proposal]) -> Text {
  proposals
    .map(it => if it.detail.is_empty() { "{it.title}" } else { "{it.title} | {it.detail}" })
    .join("\n")
}

expect read_proposals("\n | \n").is_empty()

expect read_proposals(" Apiary | Ana \r\n\nBakery\tBen\t$500\nChoir") == [
  Proposal { title: "Apiary", detail: "Ana" },
  Proposal { title: "Bakery", detail: "Ben · $500" },
  Proposal { title: "Choir" },
]
