import test_tabs { becomes_true, css, open_tab, role, wait }
import ../pages {
  enter, open_panel, open_proposals, put_on_paper, save_elsewhere, saved_panel, spending,
}
import ../rules/helpers { agreed_ballots, fund_of, panel_of }
import ../screens { Screen }

with test_tabs

test "during the discussion the awards can change, but the proposals can't" {
  tab = open_proposals(panel_of("abc", "c>b>a"))
  expect tab.count(css(".proposal")) == 3 and tab.count(css(".proposal button, textarea")) == 0
  for number in ["1", "0", ""] {
    tab.type("Number of awards", number)
    tab.press("enter")
  }

  tab.click(role(:tab, "Board"))
  expect tab.texts(css(".band-winners strong")) == ["Choir"]
}

test "a discussion is refused a budget while an amount is missing" {
  tab = open_panel(panel_of("ab", "a>b"))
  enter(tab, "Budget", "10,000")
  expect tab.has_text(css(".toast"), ", and Apiary and Bakery have none.")
  expect tab.value("Budget") == "" and saved_panel(tab) == panel_of("ab", "a>b")
}

test "a refused budget is reported on the screen that the chair clicks on to" {
  set_time_limit(3m)
  tab = open_tab("/")
  enter(tab, "Budget", "50,000")
  tab.type("Budget", "40 000")
  tab.click(role(:tab, "Final list"))
  expect tab.is_visible(
    "“40 000” can't be the budget. An amount can have only digits and commas, after any $, £ or €."
  )
  expect spending(tab) == "49,350 of 50,000 awarded, with 650 left."
}

test "a budget that's refused for missing amounts is reported on the next screen" {
  tab = open_proposals(panel_of("ab", "a>b"))
  tab.type("Budget", "10000")
  tab.click(role(:tab, "Board"))
  expect tab.has_text(css("body"), "“10000” can't be the budget while amounts are missing.")
  expect tab.is_visible("Winners") and saved_panel(tab).budget is none
}

test "however the chair leaves the budget, a refusal says what and why until the next entry" {
  set_time_limit(3m)
  (typed, why) = each(("12,50", "Commas can only mark"), ("9000", "Apiary and Bakery have none."))
  clicks = Screen.all.map(it => role(:tab, it.label)) + ["Go to the ballots", "Panel menu", "Name"]
  keys = ["enter", "tab", "shift+tab"]
  way = each(0..clicks.size + keys.size)
  tab = open_proposals(panel_of("ab", "a>b"))
  tab.type("Budget", typed)
  if way < clicks.size { tab.click(clicks[way]) } else { tab.press(keys[way - clicks.size]) }
  wait(1m)
  expect tab.screen().contains("“{typed}” can't be the budget") and tab.screen().contains(why)
  expect saved_panel(tab) == panel_of("ab", "a>b")

  tab.press("escape")
  save_elsewhere(tab, fund_of(agreed_ballots))
  enter(tab, "Budget", "8000")
  wait(1s)
  expect not tab.screen().contains("can't be the budget") and saved_panel(tab).budget == 8000
}

test "a refused budget is reported on the screen, and not on paper" {
  set_time_limit(3m)
  tab = open_proposals(fund_of("a>b", amounts: [6000, 3000]))
  tab.type("Budget", "12,50")
  tab.click(role(:tab, "Final list"))
  refusal = "“12,50” can't be the budget. Commas can only mark the thousands, as in 12,500."
  expect tab.is_visible(refusal)
  put_on_paper(tab)
  expect not tab.is_visible(refusal) and tab.is_visible("9,000 of 10,000 awarded, with 1,000 left.")
  tab.set_printing(false)
  expect tab.is_visible(refusal)
}

test "a refusal that names a hundred proposals leaves most of a phone's screen free" {
  set_time_limit(3m)
  tab = open_proposals(panel_of("a".repeat(100), "a>b"))
  tab.resize(360, 640)
  enter(tab, "Budget", "10000")
  wait(1s)
  expect tab.bounding_box(css(".toast")).y > 320.0
  tab.click("OK")
  expect becomes_true(2s, () => tab.count(css(".toast")) == 0)
}

test "the budget and the cut-off can be changed or cleared, but not by a mistake" {
  tab = open_panel(fund_of(agreed_ballots, budget: none))
  enter(tab, "Budget", "$5999.00")
  expect tab.value("Budget") == "5,999" and not tab.is_visible("Number of awards")
  enter(tab, "Budget", "12,50")
  expect tab.count(css(".toast")) == 1
    and tab.is_visible(
      "“12,50” can't be the budget. Commas can only mark the thousands, as in 12,500."
    )
  for number in ["3", "0", "-1", "1.5"] { enter(tab, "Cut-off", number) }
  expect saved_panel(tab) == fund_of(agreed_ballots, budget: 5999, cutoff: 3)
  enter(tab, "Cut-off", "")
  enter(tab, "Budget", "")
  expect saved_panel(tab) == fund_of(agreed_ballots, budget: none)
    and tab.is_visible("Number of awards")
}

test "Tab goes from the budget to the field that it brings" {
  set_time_limit(3m)
  tab = open_proposals(fund_of(agreed_ballots, budget: none))
  for (budget, field, number) in [("10,000", "Cut-off", ""), ("", "Number of awards", "2")] {
    tab.type("Budget", budget)
    tab.press("tab")
    expect tab.is_focused(field) and tab.value(field) == number
  }

  expect saved_panel(tab) == fund_of(agreed_ballots, budget: none)
}
