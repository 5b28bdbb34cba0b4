test "a cell with a line break in it doesn't become a second proposal" {
  expect read_proposals("Apiary\t\"Ana\nof the \"\"Hive\"\"\"\nBakery\tBen\n") == [
    Proposal { title: "Apiary", detail: `Ana of the "Hive"` },
    Proposal { title: "Bakery", detail: "Ben" },
  ]
}

table Cell     | text: Str               | shown: Str {
  plain        | "Apiary"                | "Apiary"
  two_lines    | "Ana\nBen"              | "Ana Ben"
  paragraphs   | "Bees.\r\n\r\nHoney.\n" | "Bees. Honey."
  tabbed       | "Ana\tBen"              | "Ana Ben"
  inches       | `A 5" pipe`             | `A 5" pipe`
  opens_quoted | `"Big" Bake`            | `"Big" Bake`
  quoted_lines | "\"Big\"\nBake"         | `"Big" Bake`
  commas       | "Tea, cake; café"       | "Tea, cake; café"
}

// Every spreadsheet quotes a cell that has a tab or a line break, and some quote any other too.
fn copied(cell: Cell, quotes_all: Bool) -> Text {
  is_quoted = quotes_all or cell.text.has('\n') or cell.text.has('\t')
  if is_quoted { `"` + cell.text.replace(`"`, `""`) + `"` } else { cell.text }
}

test "each row from a spreadsheet is one proposal, with all of its words" (
  rows: List<(Cell, List<Cell>)>,
  quotes_all: Bool,
) {
  lines = rows.map(
    ((title, others)) => ([title] + others).map(cell => copied(cell, quotes_all)).join("\t")
  )
  found = read_proposals(lines.join("\n"))
  expect found.size == rows.size
  for at, (title, others) in rows {
    expect found[at].title == title.shown
    expect found[at].detail == others.map(cell => "{cell.shown}").join(" · ")
  }
}

test "quotes in typed lines are kept, even if one is never closed" {
  expect read_proposals("\"Big\" Bake | \"Ben\"\nA 5\" pipe")
    == [Proposal { title: `"Big" Bake`, detail: `"Ben"` }, Proposal { title: `A 5" pipe` }]
  expect read_proposals("\"Big Bake\tBen\nChoir")
    == [Proposal { title: `"Big Bake`, detail: "Ben" }, Proposal { title: "Choir" }]
}
