import test_tabs { css, open_tab, role }
import ../pages { open_panel, saved_panel }
import ../rules/helpers { id, panel_of, reopened, with_moves }
import ../rules/lineup { Move }

with test_tabs

test "judges are added once each, and removed only after a question" {
  tab = open_panel(panel_of("ab", ""))
  tab.click(role(:tab, "Ballots"))
  for name in ["Ana", " Ben ", "ana"] {
    tab.type("Judge's name", name)
    tab.press("enter")
  }

  expect tab.is_visible("There's already a judge with that name.")
  expect tab.is_visible("0 of 2 handed in") and tab.is_disabled("Begin the discussion")
  tab.click("Remove Ana")
  tab.click("Cancel")
  tab.click("Remove Ben")
  tab.click("Remove")
  expect tab.texts(css(".judge strong")) == ["Ana"]
}

test "reopening the ballots seals the results, and a late judge is left out only on purpose" {
  var panel = panel_of("ab", "a>b")
  panel.add_move(Move { proposal: id('b'), to: 1, reason: "Urgent" })
  tab = open_panel(panel)
  tab.click(role(:tab, "Ballots"))
  tab.click("Reopen the ballots")
  expect tab.has_text(css("dialog"), "The chair's 1 move will be withdrawn")
  tab.click("Reopen")
  for screen in ["Board", "Pairs", "Final list"] {
    tab.click(role(:tab, screen))
    expect tab.is_visible("The results are sealed") and not tab.screen().contains("Apiary")
  }

  tab.click("Go to the ballots")
  tab.type("Judge's name", "Ben")
  tab.press("enter")
  tab.click("Begin the discussion")
  expect tab.is_visible("Begin without Ben?")
  tab.click("Begin anyway")
  expect tab.texts(css(".result-card strong")) == ["Apiary", "Bakery"]
  tab.click(role(:tab, "Ballots"))
  expect tab.texts(css(".judge small")) == ["Handed in", "Not handed in, so not counted"]
}

test "a no to reopening keeps the chair's moves" {
  panel = with_moves(panel_of("ab", "a>b"), [("Bakery", 1)])
  tab = open_panel(panel)
  tab.click(role(:tab, "Ballots"))
  tab.click("Reopen the ballots")
  tab.click("Cancel")
  expect saved_panel(tab) == panel
}

test "a judge who changes their mind gets their own ballot back" {
  tab = open_panel(panel_of("ab", "a>b b/a"))
  tab.click(role(:tab, "Ballots"))
  tab.click("Reopen the ballots")
  tab.click("Change Ben's ballot")
  tab.click("I'm Ben")
  expect tab.texts(css(".tier-strongest strong")) == ["Bakery"]
  expect tab.texts(css(".no-tier strong")) == ["Apiary"]
}

fn every_screen(ballots: Str) -> List<Text> {
  panel = reopened(panel_of("abc", ballots))
  tab = open_panel(panel)
  screens.Screen.all.map(screen => {
    tab.click(role(:tab, screen.label))
    tab.screen()
  })
}

test "until the discussion, no screen depends on what's in a ballot that was handed in" {
  expect every_screen("a>b>c a>b>c") == every_screen("c/ab >>bc>a")
}

test "a yes to beginning without one judge doesn't leave out another" {
  var panel = reopened(panel_of("ab", "a>b b>a"))
  _ = panel.add_judge("Cy")
  chair = open_panel(panel)
  chair.click("Begin the discussion")
  expect chair.is_visible("Begin without Cy?")
  ana = open_tab("/")
  ana.click("Change Ana's ballot")
  ana.click("I'm Ana")
  chair.click("Begin anyway")
  expect saved_panel(chair).stage == :ranking and chair.is_visible("Begin without Ana and Cy?")
  chair.click("Begin anyway")
  expect saved_panel(chair).counted_ballots().map(((name, _)) => name) == ["Ben"]
}
