import test_tabs { BrowserTab, css, role }
import ../pages { open_panel }
import ../rules/helpers { id, panel_of, with_moves }
import ../rules/lineup { Move }
import ../rules/panel { Panel }
import ../rules/sample { sample_panel }

with test_tabs

fn open_final_list(panel: Panel) -> BrowserTab {
  tab = open_panel(panel)
  tab.click(role(:tab, "Final list"))
  tab
}

// These were worked out from the sample's marks by a separate program.
test "the sample's list says which winners depend on whom" {
  set_time_limit(3m)
  tab = open_final_list(sample_panel())
  expect tab.is_visible("3 of 8 winners depend on a single judge")
  expect tab.texts(css(".fragile")) == [
    "Depends on Amara", "Depends on Bruno and on Gita", "Depends on Emeka and on Gita",
    "Wins without Amara, Bruno or Gita", "Wins without Emeka or Gita",
  ]
}

test "a saved panel whose winners were reordered keeps its warnings, in the spreadsheet too" {
  set_time_limit(3m)
  tab = open_final_list(with_moves(sample_panel(), [("Free Swim Lessons", 8)]))
  expect tab.is_visible("3 of 8 winners depend on a single judge")
  expect tab.has_text(css(".intro"), "One that only reordered is left out where it would change")
  expect tab.texts(css("[aria-label=Winners] strong"))[5..]
    == ["Step-Free Shopfronts", "Repair Café", "Free Swim Lessons"]
  expect tab.texts(css("[aria-label=Winners] .finding"))[5..]
    == ["Depends on Bruno and on Gita", "Depends on Emeka and on Gita", "Depends on Amara"]
  expect tab.texts(css("[aria-label=Winners] .recount"))[7 * 7..].join(" ") == "Out ✓ ✓ ✓ ✓ ✓ ✓"
  tab.click("Download CSV")
  expect tab.downloads()[0].text().replace(`"`, "").lines()[6..9] == [
    "6,Step-Free Shopfronts,Access Group,Wins,Depends on Bruno and on Gita,",
    "7,Repair Café,The Fixers,Wins,Depends on Emeka and on Gita,",
    "8,Free Swim Lessons,Lido Trust,Wins,Depends on Amara,Moved from 6: “Less urgent”",
  ]
}

test "each judge's column has the recount without them" {
  set_time_limit(3m)
  tab = open_final_list(panel_of("abc", "a>b>c a>b>c a>c>b"))
  expect tab.texts(css("[aria-label=Winners] th")).join(" ").trim() == "Proposal Finding Ana Ben Cy"
  expect tab.texts(css(".recount")) == ["✓", "✓", "✓", "Tie", "Tie", "✓", "Tie", "Tie", "·"]
  expect tab.texts(css(".finding"))
    == ["Wins without any one judge", "Depends on Ana and on Ben", "Dead heat without Ana or Ben"]
}

test "a dead heat for the last award isn't settled by the order of the list" {
  set_time_limit(3m)
  tab = open_final_list(panel_of("abc", "a>bc a>bc"))
  expect tab.texts(css("[aria-label=Winners] strong")) == ["Apiary"]
  expect tab.has_text(css(".alert"), "Bakery and Choir are level, with 1 award left.")
}

test "the list and its spreadsheet give the chair's reasons" {
  set_time_limit(3m)
  var panel = panel_of("abcd", "a>b>c/d a>b>c/d")
  panel.add_move(Move { proposal: id('c'), to: 1, reason: "Urgent" })
  tab = open_final_list(panel)
  expect tab.is_visible("No winner depends on a single judge")
  expect tab.texts(css(".chairs-note")) == ["Moved from 3: “Urgent”"]
  tab.click("Download CSV")
  expect tab.downloads()[0].text().replace(`"`, "").lines()[1..] == [
    "1,Choir,,Wins,Wins without any one judge,Moved from 3: “Urgent”",
    "2,Apiary,,Wins,Wins without any one judge,",
    "3,Bakery,,No award,,",
    "–,Dock,,Unranked,No judge ranked it,",
  ]
}
