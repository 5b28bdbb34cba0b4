import json
import test_tabs { css, open_tab }
import ../pages { choose_from_menu, give_file, open_file, open_panel, saved_panel, unranked_panel }
import ../rules/helpers { panel_of, with_moves }

with test_tabs

test "a panel is replaced only after a question, and comes back from its file" {
  set_time_limit(3m)
  tab = open_panel(panel_of("abc", "c>b>a"))
  choose_from_menu(tab, "Save to a file")
  choose_from_menu(tab, "New panel")
  tab.click("Cancel")
  expect tab.count(css(".result-card")) == 3
  choose_from_menu(tab, "New panel")
  tab.click("Replace")
  expect tab.is_visible("0 proposals")

  saved = tab.downloads()[0].text()
  open_file(tab, "[]")
  expect tab.is_visible("That file isn't a saved panel.")
  give_file(tab, saved)
  expect tab.texts(css(".result-card strong")) == ["Choir", "Bakery", "Apiary"]

  open_file(tab, saved)
  tab.click("Replace")
  expect tab.count(css("dialog")) == 0
}

test "Replace opens all of the chosen file, and Cancel opens none of it" {
  set_time_limit(3m)
  other = with_moves(panel_of("abcd", "d>c>b/a d>cb>a", awards: 1), [("Apiary", 2)])
  tab = open_panel(unranked_panel())
  open_file(tab, json.encode(other))
  tab.click("Cancel")
  expect saved_panel(tab) == unranked_panel()

  open_file(tab, json.encode(other))
  tab.click("Replace")
  expect tab.texts(css(".result-card strong")) == ["Dance", "Apiary", "Choir", "Bakery"]
  expect saved_panel(tab) == other
  choose_from_menu(tab, "Save to a file")
  expect json.try_decode<Panel>(tab.downloads()[0].text()) == other
}

test "any work is worth a question: proposals alone, judges alone, or a move in the sample" {
  set_time_limit(3m)
  var only_judges = Panel("test")
  _ = only_judges.add_judge("Ana")
  for panel in [panel_of("a", ""), only_judges, with_moves(sample_panel(), [("Skate Bowl", 1)])] {
    tab = open_panel(panel)
    choose_from_menu(tab, "Open the sample")
    expect saved_panel(tab) == panel
    tab.click("Replace")
    expect saved_panel(tab) == sample_panel()
    tab.close()
  }
}

test "each new panel has an id of its own, so that it refuses another's ballots" {
  tab = open_panel(Panel("test"))
  choose_from_menu(tab, "New panel")
  first = saved_panel(tab)
  choose_from_menu(tab, "New panel")
  expect first.id != "test" and saved_panel(tab).id != first.id
}

test "a visitor can try a ballot in the sample" {
  tab = open_tab("/")
  tab.click("Try a ballot")
  expect tab.is_visible("Guest's ballot") and tab.is_visible("0 of 30 placed")
}

test "a visitor can try one ballot after another, as often as they like" {
  set_time_limit(3m)
  tab = open_tab("/")
  for name in ["Guest", "Guest 2", "Guest 3"] {
    tab.click("Try a ballot")
    expect tab.is_visible("{name}'s ballot") and tab.is_visible("0 of 30 placed")
    for target in ["Skip", "Hand in", "Hand in anyway", "Begin the discussion"] {
      tab.click(target)
    }
  }
}

test "a trial ballot isn't offered where it would withdraw moves, or reopen a real panel" {
  expect not open_panel(with_moves(sample_panel(), [("Skate Bowl", 1)])).is_visible("Try a ballot")
  expect not open_panel(panel_of("ab", "a>b")).is_visible("Try a ballot")
}

test "a saved panel can be chosen by the file button" {
  set_time_limit(3m)
  tab = open_panel(unranked_panel())
  open_file(tab, json.encode(panel_of("ab", "b>a")), opening: :button)
  tab.click("Replace")
  expect saved_panel(tab) == panel_of("ab", "b>a")
}

test "a saved panel that's damaged isn't passed over in silence" {
  tab = open_tab("/")
  tab.store(:unsent, "panel", "damaged")
  tab.reload()
  expect tab.has_text(css(".alert"), "couldn't be read")
}

test "the sample is replaced unasked, even if it was saved before it had amounts" {
  var saved = json.encode(sample_panel())
  for _, proposal in sample_panel().proposals {
    saved = saved.replace(`,"amount":` + "{proposal.amount else 0}}", "}")
  }

  earlier = json.try_decode<Panel>(saved) else panic("it's a panel")
  expect earlier.unpriced().size == 30
  tab = open_panel(earlier)
  tab.click("Start your own")
  expect saved_panel(tab).proposals.is_empty()
}
