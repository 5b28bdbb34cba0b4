import test_tabs { css, open_tab, role }
import ../pages { enter, open_panel, saved_panel }
import ../rules/helpers { fund_of, needing, with_moves, with_offer }

with test_tabs

test "one reader is needed in the sample, and in a new panel" {
  tab = open_tab("/")
  enter(tab, "Name", "Ours")
  expect tab.value("Readers needed") == "1"
  enter(tab, "Readers needed", "3")
  for target in ["Start your own", "Replace"] { tab.click(target) }
  expect tab.value("Readers needed") == "1"
}

test "the readers needed can change during the discussion, but not by a mistake" {
  panel = with_offer(with_moves(fund_of("a>b>c a>b>c a>b>c"), [("Dance", 1)]), "Choir", 2000)
  tab = open_panel(panel)
  enter(tab, "Readers needed", "4")
  for mistake in ["0", "2.5", "", "-1", "99999999999999999999"] {
    enter(tab, "Readers needed", mistake)
    expect tab.value("Readers needed") == "4" and saved_panel(tab) == needing(panel, 4)
  }

  tab.click(role(:tab, "Board"))
  expect tab.texts(css(".no-tier h3 small")) == ["Too few readers"]
  expect tab.texts(css(".no-tier strong")) == ["Bakery", "Choir"]
  expect tab.texts(css(".band-winners strong")) == ["Dance", "Apiary"]
}
