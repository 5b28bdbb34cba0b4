// In each of these, Ana ties Apiary and Bakery above Choir.
import test_tabs { BrowserTab, css, role }
import ../pages { bands, drop_on, move, open_each_way, open_panel, pick_up, saved_panel }
import ../rules/helpers { entered_as, ids, panel_of, with_moves }
import ../rules/panel { Panel }

with test_tabs

fn in_either_order(panel: Panel) -> Panel { entered_as(panel, ids(each("abc", "bac"))) }

fn titles(tab: BrowserTab, within: Str) -> Text { tab.texts(css("{within} strong")).join(" ") }

test "settling a dead heat doesn't cost the card between the two its award" {
  set_time_limit(3m)
  tab = open_each_way(in_either_order(with_moves(panel_of("abc", "ab>c"), [("Choir", 2)])))
  expect bands(tab)
    == ["Winners | Choir", "Still to settle 1 award left | Apiary | Bakery", "Reserves"]
  expect move(tab, "Bakery", 1) == ["Bakery would win an award.", "Apiary would miss out."]
  expect titles(tab, ".result-card") == "Bakery Choir Apiary"
  expect bands(tab) == ["Winners | Bakery | Choir", "Reserves | Apiary"]
}

test "a card leaves from the later of two positions that are equally near" {
  set_time_limit(3m)
  tab = open_each_way(in_either_order(with_moves(panel_of("abc", "ab>c", awards: 1), [
    ("Choir", 2), ("Apiary", 2),
  ])))
  expect titles(tab, ".result-card") == "Bakery Apiary Choir"
  expect titles(tab, ".band-winners") == "Bakery"
}

test "a card leaves a recount's dead heat from the position that's nearest to its new place" {
  set_time_limit(3m)
  panel = panel_of("abc", "ab>c a>b>c", awards: 1)
  tab = open_each_way(in_either_order(with_moves(panel, [("Choir", 2), ("Apiary", 3)])))
  tab.click(role(:tab, "Final list"))
  expect titles(tab, ".entry") == "Choir Bakery Apiary"
  expect titles(tab, "[aria-label=Winners]") == "Choir"
  expect tab.texts(css(".finding"))
    == ["Depends on Ben", "Wins without Ben", "By the chair's decision"]
}

const unsettled: List<Text> = [
  "Winners",
  "Still to settle 1 award left | Apiary | Bakery",
  "Reserves",
  "The rest | Choir",
]

test "neither card in a dead heat is under Winners, and the mouse can drop one on either side" {
  set_time_limit(3m)
  tab = open_each_way(in_either_order(panel_of("abc", "ab>c", awards: 1)))
  expect bands(tab) == unsettled
  drop_on(tab, css(".result-card strong", text: "Choir"), css(".band-tied .cards"))
  expect tab.count(css("dialog")) == 0 and bands(tab) == unsettled
  for (band, place) in [("winners", "1"), ("reserves", "2")] {
    drop_on(tab, css(".result-card strong", text: "Bakery"), css(".band-{band} .cards"))
    expect tab.value("New place") == place
    tab.click("Cancel")
  }

  expect saved_panel(tab).moves.is_empty()
}

test "the keyboard can drop a card on either side of a dead heat, but not into it" {
  set_time_limit(3m)
  tab = open_each_way(in_either_order(panel_of("abc", "ab>c", awards: 1)))
  pick_up(tab, "Choir", ["up", "up"])
  expect tab.is_visible("Choir is 1 of 3 in Still to settle.")
  tab.press("space")
  expect tab.count(css("dialog")) == 0 and bands(tab) == unsettled
  for (key, place) in [("up", "1"), ("down", "2")] {
    pick_up(tab, "Bakery", [key, "space"])
    expect tab.value("New place") == place
    tab.press("escape")
  }

  expect saved_panel(tab).moves.is_empty()
}

test "the bands take drops as the dead heat is settled, and again when it comes back" {
  set_time_limit(3m)
  tab = open_panel(panel_of("abc", "ab>c", awards: 1))
  pick_up(tab, "Bakery", ["up", "space"])
  tab.type("Reason", "Show of hands")
  tab.press("enter")
  expect bands(tab) == ["Winners | Bakery", "Reserves | Apiary", "The rest | Choir"]
  pick_up(tab, "Choir", ["up", "space"])
  expect tab.value("New place") == "2"
  tab.press("escape")
  tab.click("Withdraw move 1")
  tab.click("Withdraw it")
  expect bands(tab) == unsettled
  pick_up(tab, "Apiary", ["down", "down", "space"])
  expect tab.value("New place") == "3"
}

test "Still to settle counts the awards that are left, and the final list has the same cards" {
  set_time_limit(3m)
  tab = open_panel(panel_of("abcde", "e>abd>c", awards: 3))
  expect bands(tab) == [
    "Winners | Elms",
    "Still to settle 2 awards left | Apiary | Bakery | Dance",
    "Reserves | Choir",
  ]
  tab.click(role(:tab, "Final list"))
  expect titles(tab, "[aria-label=Winners]") == "Elms"
  expect titles(tab, "[aria-label='Still to settle']") == "Apiary Bakery Dance"
}
