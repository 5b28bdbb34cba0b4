// In each of these, Ana ties Apiary and Bakery above Choir.
import json
import test_tabs { BrowserTab, css, role }
import ../pages { open_panel }
import ../rules/helpers { entered_as, ids, panel_of, with_moves }
import ../rules/panel { Panel }

with test_tabs

// Tries Apiary and Bakery in both orders, each from the browser's storage and from a saved file.
fn open_each_way(panel: Panel) -> BrowserTab {
  entered = entered_as(panel, ids(each("abc", "bac")))
  if each("storage", "file") == "storage" { return open_panel(entered) }
  tab = open_panel(Panel("blank"))
  tab.add_file("panel.json", "application/json", json.encode(entered).bytes)
  tab.click("Panel menu")
  tab.click("Open a file…")
  tab.drop_files(css(".drop-zone"), ["panel.json"])
  tab
}

fn titles(tab: BrowserTab, within: Str) -> Text { tab.texts(css("{within} strong")).join(" ") }

test "settling a dead heat doesn't cost the card between the two its award" {
  set_time_limit(3m)
  tab = open_each_way(with_moves(panel_of("abc", "ab>c"), [("Choir", 2)]))
  tab.click("Details of Bakery")
  tab.click("Move…")
  tab.type("New place", "1")
  expect tab.texts(css(".consequences p"))
    == ["Bakery would win an award.", "Apiary would miss out."]
  tab.type("Reason", "Show of hands")
  tab.click("Move it")
  expect titles(tab, ".result-card") == "Bakery Choir Apiary"
  expect titles(tab, ".band-winners") == "Bakery Choir"
}

test "a card leaves from the later of two positions that are equally near" {
  set_time_limit(3m)
  tab = open_each_way(with_moves(panel_of("abc", "ab>c", awards: 1), [("Choir", 2), ("Apiary", 2)]))
  expect titles(tab, ".result-card") == "Bakery Apiary Choir"
  expect titles(tab, ".band-winners") == "Bakery"
}

test "a card leaves a recount's dead heat in the same way" {
  set_time_limit(3m)
  panel = panel_of("abc", "ab>c a>b>c", awards: 1)
  tab = open_each_way(with_moves(panel, [("Choir", 2), ("Apiary", 3)]))
  tab.click(role(:tab, "Final list"))
  expect titles(tab, ".entry") == "Choir Bakery Apiary"
  expect titles(tab, "[aria-label=Winners]") == "Choir"
  expect tab.texts(css(".finding")) == ["Depends on Ben", "Wins without Ben", ""]
}
