import ./panel { Name }
import ./rows { write_lines }

// Reads each row as it's read without a budget, whether or not its title is free.
fn read_proposals(text: Str) -> List<Proposal> {
  read_rows(text).map(row => proposal_of(row, has_budget: false))
}

test "a row's first cell is its title, and the others are its detail" {
  expect read_proposals(" Apiary | Ana \r\n\nBakery\tBen\t$500\nChoir") == [
    Proposal { title: "Apiary", detail: "Ana" },
    Proposal { title: "Bakery", detail: "Ben · $500" },
    Proposal { title: "Choir" },
  ]
}

test "a cell with a line break in it doesn't become a second proposal" {
  expect read_proposals("Apiary\t\"Ana\nof the \"\"Hive\"\"\"\nBakery\tBen\n") == [
    Proposal { title: "Apiary", detail: `Ana of the "Hive"` },
    Proposal { title: "Bakery", detail: "Ben" },
  ]
}

table Cell     | text: Str               | shown: Str {
  plain        | "Apiary"                | "Apiary"
  two_lines    | "Ana\nBen"              | "Ana Ben"
  paragraphs   | "Bees.\r\n\r\nHoney.\n" | "Bees. Honey."
  inches       | `A 5" pipe`             | `A 5" pipe`
  opens_quoted | `"Big" Bake`            | `"Big" Bake`
  quoted_lines | "\"Big\"\nBake"         | `"Big" Bake`
  commas       | "Tea, cake; café"       | "Tea, cake; café"
}

// Every spreadsheet quotes a cell that has a line break, and some quote any other too.
fn copied(cell: Cell, quotes_all: Bool) -> Text {
  is_quoted = quotes_all or cell.text.has('\n')
  if is_quoted { `"` + cell.text.replace(`"`, `""`) + `"` } else { cell.text }
}

test "each row from a spreadsheet is one proposal, with all of its words" (
  rows: List<(Cell, List<Cell>)>,
  quotes_all: Bool,
) {
  lines = rows.map(
    ((title, others)) => ([title] + others).map(cell => copied(cell, quotes_all)).join("\t")
  )
  found = read_proposals(lines.join("\n"))
  expect found.size == rows.size
  for at, (title, others) in rows {
    expect found[at].title == title.shown
    expect found[at].detail == others.map(cell => "{cell.shown}").join(" · ")
  }
}

table Piece | pasted: Str             | shown: Str {
  word      | "Apiary"                | "Apiary"
  ditto     | `"`                     | `"`
  opening   | `"Big`                  | `"Big`
  closing   | `12"`                   | `12"`
  two_pairs | `"Big" and "Bake"`      | `"Big" and "Bake"`
  enclosed  | `"Tea"`                 | "Tea"
  broken    | "\"Bees\nand honey\""   | "Bees and honey"
  doubled   | "\"\"\"Big\"\"\nBake\"" | `"Big" Bake`
  quotation | `"""Hope"""`            | `"Hope"`
}

test "a row is read the same, whatever marks the other rows have" (
  rows: List<(Piece, List<Piece>)>,
) {
  joint = each("\t", " | ", "|")
  lines = rows.map(((title, others)) => ([title] + others).map(it => "{it.pasted}{joint}").join(""))
  text = lines.map(line => "{line}500").join(each("\n", "\r\n"))
  (requests, leftovers) = read_paste(text, has_budget: true)
  expect requests.size + leftovers.size == rows.size
  expect read_proposals(text) == rows.map(((title, others)) => Proposal {
    title: Name(title.shown),
    detail: others.map(it => "{it.shown} · ").join("") + "500",
  })
}

test "the lines that are left in the box read back as they were" (rows: List<(Piece, Piece?)>) {
  proposals = rows.map(((title, detail)) => Proposal {
    title: Name(title.shown),
    detail: detail?.shown else "",
  })

  pasted =
    proposals.map(it => Row { title: it.title, cells: cells_of(it.detail), ends_blank: false })
  expect read_proposals(write_lines(pasted.map(row => line_of(row, has_budget: false))))
    == proposals
}

test "quotes are kept unless they enclose a whole cell, even if one is never closed" {
  expect read_proposals("\"Big\" Bake | \"Ben\"\nA 5\" pipe")
    == [Proposal { title: `"Big" Bake`, detail: "Ben" }, Proposal { title: `A 5" pipe` }]
  expect read_proposals("\"Big Bake\tBen\nChoir")
    == [Proposal { title: `"Big Bake`, detail: "Ben" }, Proposal { title: "Choir" }]
}

test "a pair of marks can't hold a tab, nor a bar if there are no tabs" {
  expect read_proposals("Apiary\t\"Ana\tBen\"")
    == [Proposal { title: "Apiary", detail: `"Ana · Ben"` }]
  expect read_proposals(`Apiary | "Ana | Ben"`)
    == [Proposal { title: "Apiary", detail: `"Ana · Ben"` }]
  expect read_proposals("Apiary\t\"Ana |\nBen\"")
    == [Proposal { title: "Apiary", detail: "Ana · Ben" }]
}

test "marks with only line breaks between them can't be told from a cell that has those" {
  expect read_proposals("\"Big Bake\nVinyl 12\"") == [Proposal { title: "Big Bake Vinyl 12" }]
}

test "with a budget, a row's last cell is its amount" {
  (requests, leftovers) =
    read_paste("Apiary | $6,000\r\n\nBakery\tBen\t\t2024\t£5000.00\n | \n", has_budget: true)
  expect leftovers.is_empty()
    and requests == [
      Proposal { title: "Apiary", amount: 6000 },
      Proposal { title: "Bakery", detail: "Ben · 2024", amount: 5000 },
    ]
}

test "a row without a valid amount is left over, and is refused again if it isn't corrected" {
  typed = "Choir | 1.500\nDance\tDi\t12,50\nFigs\n500\nElms\t2024\t\nGym | 5 | Gus"
  (requests, leftovers) = read_paste(typed, has_budget: true)
  expect requests.is_empty()
    and leftovers == [
      Leftover { line: "Choir | 1.500", problem: :amount(:fraction) },
      Leftover { line: "Dance | Di | 12,50", problem: :amount(:misplaced_comma) },
      Leftover { line: "Figs", problem: :amount(:missing) },
      Leftover { line: "500", problem: :amount(:missing) },
      Leftover { line: "Elms | 2024 |", problem: :amount(:missing) },
      Leftover { line: "Gym | 5 | Gus", problem: :amount(:not_a_number) },
    ]
  expect read_paste(leftovers.map(it => it.line).join("\n"), has_budget: true).1 == leftovers
}

test "two rows with one title aren't merged" {
  (requests, leftovers) =
    read_paste("Garden | Ana | 100\ngarden | Ben | 200\nGarden | 300", has_budget: true)
  expect requests == [Proposal { title: "Garden", detail: "Ana", amount: 100 }]
  expect leftovers == [
    Leftover { line: "garden | Ben | 200", problem: :taken },
    Leftover { line: "Garden | 300", problem: :repeated },
  ]
}

test "a row matches a listed proposal as far as the shorter detail goes, however that was typed" {
  for (detail, row, is_match) in [
    ("", "Ana | Ben", true),
    ("Ana · Ben", "", true),
    ("Ana · Ben", "ANA", true),
    ("Ana · Ben", "Ana · Ben | Cy", true),
    ("Émile  Zola|Ben", "émile zola | Ben", true),
    ("Ana | | Ben |", "Ana | Ben | Cy", true),
    ("Ana · Ben", "Ana | Cy", false),
    ("Ana · Ben", "Ben", false),
    ("Ana Lee", "Ana", false),
  ] {
    listed = [Proposal { title: "Garden", detail }]
    expect read_paste("Garden | {row} | 100", has_budget: true, listed: listed).1.is_empty()
      == is_match
  }
}

test "no row is lost, whatever is pasted" (text: Text) {
  (requests, leftovers) = read_paste(text, has_budget: true)
  expect requests.size + leftovers.size == read_proposals(text).size
}

test "a row of invisible characters is blank, with a budget too" {
  (requests, leftovers) = read_paste("\u{200d}", has_budget: true)
  expect requests.is_empty() and leftovers.is_empty()
}

test "a cell of invisible characters is read as a blank one, wherever it is" {
  (invisible, row) =
    (each("\u{200b}", " \u{2060}"), each("_\tBen\t500", "Elms\t_\t500", "Elms\t2024\t_"))
  expect read_proposals(row.replace("_", invisible)) == read_proposals(row.replace("_", ""))
  expect read_paste(row.replace("_", invisible), has_budget: true)
    == read_paste(row.replace("_", ""), has_budget: true)
}

test "without a budget, a title that's listed or repeated stays in the box, and sets no amount" {
  var panel = Panel("test")
  _ = panel.add_proposal(Proposal { title: "Apiary", amount: 600 })
  expect add_paste(edit panel, "apiary\nBakery | Ben\nBAKERY\tBen\t5\t", has_budget: false)
    == some([
      Leftover { line: "apiary", problem: :duplicate },
      Leftover { line: "BAKERY | Ben · 5", problem: :duplicate },
    ])
  expect panel.proposals.values()
    == [Proposal { title: "Apiary", amount: 600 }, Proposal { title: "Bakery", detail: "Ben" }]
}
