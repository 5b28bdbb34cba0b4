import test_tabs { BrowserTab, css, role }
import ../pages { open_panel, paper_width, put_on_paper, spreadsheet_rows }
import ../rules/helpers { fund_of, id, panel_of, titled, with_moves }
import ../rules/lineup { Move }
import ../rules/panel { Panel }
import ../rules/sample { sample_panel }

with test_tabs

fn open_final_list(panel: Panel) -> BrowserTab {
  tab = open_panel(panel)
  tab.click(role(:tab, "Final list"))
  tab
}

// These were worked out from the sample's marks by a separate program.
test "the sample's list says which winners depend on whom" {
  set_time_limit(3m)
  tab = open_final_list(sample_panel())
  expect tab.is_visible("3 of 8 winners depend on a single judge")
  expect tab.texts(css(".fragile")) == [
    "Depends on Amara", "Depends on Bruno and on Gita", "Depends on Emeka and on Gita",
    "Wins without Amara, Bruno or Gita", "Wins without Emeka or Gita",
  ]
}

test "a saved panel whose winners were reordered keeps its warnings, in the spreadsheet too" {
  set_time_limit(3m)
  tab = open_final_list(with_moves(sample_panel(), [("Free Swim Lessons", 8)]))
  expect tab.is_visible("3 of 8 winners depend on a single judge")
  expect tab.has_text(css(".intro"), "One that only reordered is left out where it would change")
  expect tab.texts(css("[aria-label=Winners] strong"))[5..]
    == ["Step-Free Shopfronts", "Repair Café", "Free Swim Lessons"]
  expect tab.texts(css("[aria-label=Winners] .finding"))[5..]
    == ["Depends on Bruno and on Gita", "Depends on Emeka and on Gita", "Depends on Amara"]
  expect tab.texts(css("[aria-label=Winners] .recount"))[7 * 7..].join(" ") == "Out ✓ ✓ ✓ ✓ ✓ ✓"
  expect spreadsheet_rows(tab)[6..9] == [
    "6,Step-Free Shopfronts,Access Group,Wins,Depends on Bruno and on Gita,",
    "7,Repair Café,The Fixers,Wins,Depends on Emeka and on Gita,",
    "8,Free Swim Lessons,Lido Trust,Wins,Depends on Amara,Moved from 6: “Less urgent” (only reorders)",
  ]
}

test "each judge's column has the recount without them" {
  set_time_limit(3m)
  tab = open_final_list(panel_of("abc", "a>b>c a>b>c a>c>b"))
  expect tab.texts(css("[aria-label=Winners] th")).join(" ").trim() == "Proposal Finding Ana Ben Cy"
  expect tab.texts(css(".recount")) == ["✓", "✓", "✓", "Tie", "Tie", "✓", "Tie", "Tie", "·"]
  expect tab.texts(css(".finding"))
    == ["Wins without any one judge", "Depends on Ana and on Ben", "Dead heat without Ana or Ben"]
}

test "a dead heat for the last award isn't settled by the order of the list" {
  set_time_limit(3m)
  tab = open_final_list(panel_of("abc", "a>bc a>bc"))
  expect tab.texts(css("[aria-label=Winners] strong")) == ["Apiary"]
  expect tab.has_text(css(".alert"), "Bakery and Choir are level, with 1 award left.")
  expect tab.texts(css("[aria-label='Still to settle'] strong")) == ["Bakery", "Choir"]
  expect spreadsheet_rows(tab)[2..] == ["2=,Bakery,,Dead heat,,", "2=,Choir,,Dead heat,,"]
}

test "the list and its spreadsheet give the chair's reasons" {
  set_time_limit(3m)
  var panel = panel_of("abcd", "a>b>c/d a>b>c/d")
  panel.add_move(Move { proposal: id('c'), to: 1, reason: "Urgent" })
  tab = open_final_list(panel)
  expect tab.is_visible("No winner depends on a single judge")
  expect tab.texts(css(".chairs-note")) == ["Moved from 3: “Urgent” (decides)"]
  expect tab.texts(css("[aria-label='No award'] strong")) == ["Bakery"]
  expect tab.texts(css("[aria-label=Unranked] strong")) == ["Dance"]
  expect spreadsheet_rows(tab)[1..] == [
    "1,Choir,,Wins,By the chair's decision,Moved from 3: “Urgent” (decides)",
    "2,Apiary,,Wins,Wins without any one judge,",
    "3,Bakery,,No award,,",
    "–,Dance,,Unranked,No judge ranked it,",
  ]
}

test "an award that the chair gave is called that on the screen, on paper and in the spreadsheet" {
  set_time_limit(3m)
  var panel = sample_panel()
  panel.add_move(Move { proposal: titled(panel, "Skate Bowl"), to: 8, reason: "Youth" })
  panel.add_move(Move { proposal: titled(panel, "Skate Bowl"), to: 5, reason: "Urgent" })
  note = "Moved from 9: “Youth” (decides), then “Urgent” (only reorders)"
  tab = open_final_list(panel)
  expect tab.texts(css(".finding"))[4] == "By the chair's decision"
  expect tab.texts(css(".chairs-note")) == [note]
  expect spreadsheet_rows(tab)[5]
    == "5,Skate Bowl,Youth Council,Wins,By the chair's decision,{note}"
  put_on_paper(tab)
  expect tab.is_visible("By the chair's decision") and tab.is_visible(note)
}

test "a ninth judge has a column, and a result can depend on them" {
  set_time_limit(3m)
  tab = open_final_list(panel_of("ab", "{"a/b ".repeat(8)} b>a", awards: 1))
  expect tab.is_visible("1 of 1 winner depends on a single judge")
  expect tab.texts(css("[aria-label=Winners] th")).join(" ").trim().ends_with("Gus No. 8 No. 9")
  expect tab.texts(css(".recount")).join("") == "✓✓✓✓✓✓✓✓Out········In"
  expect tab.texts(css(".finding")) == ["Depends on No. 9", "Wins without No. 9"]
}

test "after thirty moves the board, the pairs, the list and its spreadsheet have one order" {
  set_time_limit(3m)
  var panel = sample_panel()
  for proposal in panel.proposals.keys() {
    panel.add_move(Move { proposal, to: 1, reason: "Urgent" })
  }

  expected = panel.proposals.values().map(proposal => "{proposal.title}").reversed()
  tab = open_final_list(panel)
  expect tab.texts(css(".entry strong")) == expected
  expect spreadsheet_rows(tab)[1..].map(row => "{row.split(',').list()[1]}") == expected
  tab.click(role(:tab, "Board"))
  expect tab.texts(css(".result-card strong")) == expected and tab.count(css(".move")) == 30
  tab.click(role(:tab, "Pairs"))
  expect tab.texts(css(".heat-row button")) == List.filled_by(30, at => "{at + 1} {expected[at]}")
  expect tab.count(css(".cell")) == 30 * 29
}

test "the printed list has room for every judge's column" {
  set_time_limit(3m)
  tab = open_final_list(panel_of("abc", "a>b>c ".repeat(15)))
  put_on_paper(tab)
  last = tab.bounding_box(css("[aria-label=Winners] th", text: "No. 15"))
  expect last.x + last.width <= F64(paper_width)
}

test "on paper, a finding stands clear of the amount before it" {
  set_time_limit(3m)
  tab = open_final_list(fund_of("a>b>c>d ".repeat(each(3, 20))))
  put_on_paper(tab)
  findings = tab.bounding_boxes(css("[aria-label=Winners] .finding"))
  amounts = tab.bounding_boxes(css("[aria-label=Winners] .awarded"))
  expect amounts.size == 3
  for at, amount in amounts { expect findings[at].x - (amount.x + amount.width) >= 16.0 }
}

test "on paper, the headings are just above the rows" {
  set_time_limit(3m)
  has_budget = each(false, true)
  tab = open_final_list(fund_of("a>b>c>d", budget: if has_budget { 10_000 } else { none }))
  put_on_paper(tab)
  rows = tab.bounding_box(css("[aria-label=Winners] tbody"))
  headings = tab.bounding_boxes(css("[aria-label=Winners] th > *"))
  expect headings.size == if has_budget { 5 } else { 3 }
  expect headings.all(heading => rows.y - (heading.y + heading.height) < 12.0)
}
