import test_tabs { css }
import ../pages { begin_move, open_panel, save_elsewhere, warning }
import ../rules/helpers { panel_of }

with test_tabs

test "the sheet gives a proposal's tiers and each of its results" {
  set_time_limit(3m)
  tab = open_panel(panel_of("abcde", "a>bd>c/e a>b>c/de a>c>e/bd"))
  tab.click("Details of Bakery")
  expect tab.texts(css(".spread dd")) == ["0", "2", "0", "0", "0", "1"]
  expect tab.is_visible("It has 1 win and 1 loss.")
  expect tab.texts(css("tbody td")).filter(text => not text.is_empty()) == [
    "Apiary", "Lost", "0–2", "0", "Dance", "Level", "0–0, close", "1", "Choir", "Won", "2–0", "0",
    "Elms", "Not compared", "0–0", "0",
  ]
  tab.press("escape")
  tab.click("Details of Choir")
  expect tab.is_visible("It has 1 win and 3 losses.")
}

test "the chair can settle a dead heat from the sheet" {
  set_time_limit(3m)
  tab = open_panel(panel_of("abc", "a>bc"))
  expect tab.count(css(".flag", text: "Dead heat")) == 2
  begin_move(tab, "Bakery")
  expect warning(tab) == ["Bakery would win an award.", "Choir would miss out."]
  tab.type("Reason", "Show of hands")
  tab.press("enter")
  expect tab.count(css(".flag", text: "Dead heat")) == 0
  expect tab.texts(css(".place")) == ["1", "2", "3"]
}

test "an unranked card can be given any place, and the chair sees what each would do" {
  set_time_limit(3m)
  tab = open_panel(panel_of("abc", "ab/c"))
  begin_move(tab, "Choir")
  expect warning(tab) == [
    "Choir would win an award.",
    "Apiary would be in a dead heat for an award.",
    "Bakery would be in a dead heat for an award.",
  ]
  tab.type("New place", "3")
  expect warning(tab) == ["The winners would stay the same."]
  tab.type("Reason", "For the record")
  tab.press("enter")
  expect tab.texts(css(".place")) == ["1=", "1=", "3"] and tab.is_visible("Added by the chair")
}

test "the sheet closes if another tab reopens the ballots" {
  set_time_limit(3m)
  var panel = panel_of("ab", "a>b")
  tab = open_panel(panel)
  tab.click("Details of Bakery")
  expect tab.is_visible("Where the judges put it")
  panel.reopen_ballots()
  save_elsewhere(tab, panel)
  expect not tab.is_visible("Where the judges put it")
}

test "the keyboard can find out how many judges tied a pair, and what a split is" {
  set_time_limit(3m)
  tab = open_panel(panel_of("ab", "ab ab >>>ab b>>>>a"))
  tab.press_in("Details of Apiary", "enter")
  expect tab.texts(css("tbody td")).join(" ").trim() == "Bakery Lost 0–1, close 3"
  expect tab.has_text(css("dialog"), "Some judges rank it high, and others low")
}
