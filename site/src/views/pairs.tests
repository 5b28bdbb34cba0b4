import random
import test_tabs { css, role }
import ../pages { open_panel }
import ../rules/helpers { panel_of, random_move, random_panel, with_moves }
import ../rules/results { Results }

test "each square has its row's lead over its column" with test_tabs {
  tab = open_panel(panel_of("abc", "b>a/c b>a/c ab/c a>c/b"))
  tab.click(role(:tab, "Pairs"))
  expect tab.texts(css(".heat-row button")) == ["1 Bakery", "2 Apiary", "3 Choir"]
  expect tab.texts(css(".cell")) == ["2", "·", "-2", "1", "·", "-1"]
  expect tab.texts(css(".won")) == ["2", "1"] and tab.texts(css(".lost")) == ["-2", "-1"]
  expect tab.texts(css(".last-winner button")) == ["2 Apiary"]
  expect tab.attribute(css(".cell", text: "-2"), "data-tip")
    == "Apiary loses to Bakery 0–2, with 1 tie"
}

test "a square's tip tells a win, a level pair and one that nobody compared apart" with test_tabs {
  tab = open_panel(panel_of("abc", "ab/c a>c/b"))
  tab.click(role(:tab, "Pairs"))
  for tip in [
    "Apiary beats Choir 1–0, with 0 ties",
    "Apiary is level with Bakery 0–0, with 1 tie",
    "No judge ranked both Bakery and Choir",
  ] {
    expect tab.count(css("[data-tip='{tip}']")) == 1
  }
}

test "the winners' line isn't drawn through a dead heat" with test_tabs {
  tab = open_panel(with_moves(panel_of("abc", "ab>c"), [("Choir", 2)]))
  tab.click(role(:tab, "Pairs"))
  expect tab.texts(css(".heat-row button")) == ["1= Apiary", "2 Choir", "1= Bakery"]
  expect tab.count(css(".last-winner")) == 0
}

test "the winners' line is drawn just where it parts the winners from the losers" with test_tabs {
  set_time_limit(3m)
  var dice = random.new(u64(each(0..20)))
  var panel = random_panel(edit dice)
  panel.add_move(random_move(edit dice))
  results = Results(panel)
  outcomes = results.lineup.entries.map(entry => results.outcome(entry.id))
  tab = open_panel(panel)
  tab.click(role(:tab, "Pairs"))
  for at in 0..outcomes.size {
    parts_them = at + 1 == panel.awards
      and outcomes[..at + 1].all(it => it == :wins)
      and outcomes[at + 1..].all(it => it == :loses)
    expect tab.count(css(".last-winner:nth-child({at + 2})")) == Int(parts_them)
  }
}

fn figures_in(text: Str) -> List<u8> { text.bytes.filter(byte => byte.is_digit()) }

test "every figure in a square's tip can be reached by the keyboard" with test_tabs {
  set_time_limit(3m)
  tab = open_panel(panel_of("abcd", "ab>cd a>bc>d abd>c d>ca/b b>a>c>d"))
  tab.press_in(role(:tab, "Board"), "right")
  for row in 0..4 {
    heat_row = ".heat-row:nth-child({row + 2})"
    tab.press_in(css("{heat_row} button"), "enter")
    for at, column in [0, 1, 2, 3].filter(other => other != row) {
      tip = tab.attribute(css("{heat_row} > :nth-child({column + 2})"), "data-tip")
      expect figures_in(tab.texts(css("tbody tr"))[at])
        == figures_in(tip else panic("it has a tip"))
    }

    tab.press("escape")
  }
}
