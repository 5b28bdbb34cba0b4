import test_tabs { BrowserTab, css, wait }
import ../pages { drop_on, finish_move, open_panel, pick_up, save_elsewhere, saved_panel, warning }
import ../rules/helpers { panel_of, with_moves }

with test_tabs

const agreed = "a>b>c>d a>b>c>d"

fn order(tab: BrowserTab) -> Text { tab.texts(css(".result-card strong")).join(" ") }

fn drag_dance_to_the_top(tab: BrowserTab) {
  drop_on(tab, css(".result-card strong", text: "Dance"), css(".band-winners .cards"))
}

test "a dragged card moves once it has a reason, and the ballots stay as they were" {
  set_time_limit(3m)
  tab = open_panel(panel_of("abcd", agreed))
  drag_dance_to_the_top(tab)
  expect tab.count(css("dialog")) == 1 and tab.value("New place") == "1"
  expect warning(tab) == ["Dance would win an award.", "Bakery would miss out."]
  tab.type("Reason", "  ")
  expect tab.is_disabled("Move it")
  finish_move(tab, "It's falling down")
  tab.reload()
  expect order(tab) == "Dance Apiary Bakery Choir"
  expect tab.texts(css(".result-card .chair")) == ["Moved from 4"]
  expect tab.texts(css(".move p")) == ["Dance to place 1", "It's falling down"]
  saved = saved_panel(tab)
  expect saved.moves.size == 1 and saved.judges == panel_of("abcd", agreed).judges

  tab.click("Withdraw move 1")
  tab.click("Withdraw it")
  expect order(tab) == "Apiary Bakery Choir Dance"
}

test "Withdraw takes just its own move off the record, and only after a yes" {
  unmoved = panel_of("abcd", agreed)
  tab = open_panel(with_moves(unmoved, [("Dance", 1), ("Choir", 1), ("Dance", 1)]))
  tab.click("Withdraw move 2")
  expect tab.texts(css("dialog h2")) == ["Withdraw the move of Choir?"]
  tab.click("Cancel")
  tab.click("Withdraw move 3")
  tab.click("Withdraw it")
  expect order(tab) == "Choir Dance Apiary Bakery"
  expect saved_panel(tab) == with_moves(unmoved, [("Dance", 1), ("Choir", 1)])
}

test "a card that's dragged down lands between the two that it was dropped between" {
  set_time_limit(3m)
  tab = open_panel(panel_of("abcd", agreed))
  card_width = tab.bounding_box(css(".band-reserves li:first-child")).width
  tab.point_at(css(".result-card strong", text: "Apiary"), 5.0, 5.0)
  tab.pointer_down()
  tab.point_at(css(".band-reserves .cards"), card_width + 40.0, 30.0)
  wait(300ms)
  tab.pointer_up()
  finish_move(tab, "Funded elsewhere")
  expect order(tab) == "Bakery Choir Apiary Dance"
}

test "a move that's canceled leaves nothing behind" {
  set_time_limit(3m)
  tab = open_panel(panel_of("abcd", agreed))
  drag_dance_to_the_top(tab)
  tab.type("Reason", "Half a thought")
  tab.type("New place", "5")
  expect tab.is_visible("Choose a place from 1 to 4.") and tab.is_disabled("Move it")
  tab.press("escape")
  expect order(tab) == "Apiary Bakery Choir Dance"
  drag_dance_to_the_top(tab)
  expect tab.value("Reason") == ""
}

test "a move's question goes if another tab reopens the ballots" {
  set_time_limit(3m)
  var panel = panel_of("abcd", agreed)
  tab = open_panel(panel)
  drag_dance_to_the_top(tab)
  expect tab.is_visible("Move it")
  panel.reopen_ballots()
  save_elsewhere(tab, panel)
  expect not tab.is_visible("Move it")
}

test "the down arrow doesn't drop a card when there's no band below" {
  set_time_limit(3m)
  tab = open_panel(panel_of("abcd", agreed))
  pick_up(tab, "Choir", ["down", "right", "space"])
  expect tab.value("New place") == "4"
}

test "no arrow key lets go of a card, however many bands there are" {
  set_time_limit(3m)
  tab = open_panel(panel_of("abcd", agreed, awards: each(1, 2, 4)))
  pick_up(tab, "Apiary", "up left down down down right right left up up up".words().list())
  expect tab.attribute("Move Apiary", "aria-pressed") == "true"
}
