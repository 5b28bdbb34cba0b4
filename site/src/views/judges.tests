import test_tabs { css, role }
import ../pages { open_panel }
import ../rules/helpers { id, panel_of }
import ../rules/lineup { Move }

with test_tabs

test "judges are added once each, and removed only after a question" {
  tab = open_panel(panel_of("ab", ""))
  tab.click(role(:tab, "Ballots"))
  for name in ["Ana", " Ben ", "ana"] {
    tab.type("Judge's name", name)
    tab.press("enter")
  }

  expect tab.is_visible("There's already a judge with that name.")
  expect tab.is_visible("0 of 2 handed in") and tab.is_disabled("Begin the discussion")
  tab.click("Remove Ana")
  tab.click("Cancel")
  tab.click("Remove Ben")
  tab.click("Remove")
  expect tab.texts(css(".judge strong")) == ["Ana"]
}

test "reopening the ballots seals the results, and a late judge is left out only on purpose" {
  var panel = panel_of("ab", "a>b")
  panel.add_move(Move { proposal: id('b'), to: 1, reason: "Urgent" })
  tab = open_panel(panel)
  tab.click(role(:tab, "Ballots"))
  tab.click("Reopen the ballots")
  expect tab.has_text(css("dialog"), "The chair's 1 move will be withdrawn")
  tab.click("Reopen")
  for screen in ["Board", "Pairs", "Final list"] {
    tab.click(role(:tab, screen))
    expect tab.is_visible("The results are sealed") and not tab.screen().contains("Apiary")
  }

  tab.click("Go to the ballots")
  tab.type("Judge's name", "Ben")
  tab.press("enter")
  tab.click("Begin the discussion")
  expect tab.is_visible("Begin without Ben?")
  tab.click("Begin anyway")
  expect tab.texts(css(".result-card strong")) == ["Apiary", "Bakery"]
  tab.click(role(:tab, "Ballots"))
  expect tab.texts(css(".judge small")) == ["Handed in", "Not handed in, so not counted"]
}
