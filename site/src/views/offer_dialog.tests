import test_tabs { css, role }
import ../pages { bands, begin_offer, enter, open_panel, save_elsewhere, saved_panel, warning }
import ../rules/helpers { agreed_ballots, fund_of, with_moves, with_offer }
import ../rules/sample { sample_panel }

with test_tabs

test "Withdraw takes just its own offer off the record, and only after a yes" {
  other = with_offer(fund_of(agreed_ballots), "Dance", 500)
  tab = open_panel(with_offer(other, "Bakery", 4000))
  tab.click("Withdraw the offer to Dance")
  expect tab.texts(css("dialog h2")) == ["Withdraw the offer to Dance?"]
  tab.click("Cancel")
  tab.click("Withdraw the offer to Bakery")
  tab.click("Withdraw it")
  expect saved_panel(tab) == other
}

test "a yes doesn't withdraw an offer that another tab has made meanwhile" {
  tab = open_panel(with_offer(fund_of(agreed_ballots), "Bakery", 4000))
  tab.click("Withdraw the offer to Bakery")
  replaced = with_offer(fund_of(agreed_ballots), "Bakery", 3000)
  save_elsewhere(tab, replaced)
  tab.click("Withdraw it")
  expect saved_panel(tab) == replaced
}

test "reopening the ballots withdraws only the offers that its question counted" {
  panel = with_offer(fund_of(agreed_ballots), "Bakery", 4000)
  tab = open_panel(panel)
  tab.click(role(:tab, "Ballots"))
  tab.click("Reopen the ballots")
  expect tab.has_text(css("dialog"), "The chair's 1 offer will be withdrawn")
  save_elsewhere(tab, with_moves(with_offer(panel, "Choir", 1), [("Dance", 1)]))
  tab.click("Reopen")
  expect tab.has_text(css("dialog"), "The chair's 1 move and 2 offers will be withdrawn")
  tab.click("Reopen")
  expect saved_panel(tab).offers.is_empty() and saved_panel(tab).budget == 10_000
}

test "a trial ballot isn't offered where it would withdraw an offer" {
  var panel = sample_panel()
  expect panel.set_budget(60_000)
  expect open_panel(panel).is_visible("Try a ballot")
  expect not open_panel(with_offer(panel, "Skate Bowl", 100)).is_visible("Try a ballot")
}

test "without a budget an offer does nothing, and it counts again when there's one" {
  set_time_limit(3m)
  tab = open_panel(with_offer(fund_of(agreed_ballots), "Bakery", 4000))
  enter(tab, "Budget", "")
  enter(tab, "Number of awards", "1")
  tab.click(role(:tab, "Board"))
  expect bands(tab) == ["Winners | Apiary", "Reserves | Bakery", "The rest | Choir | Dance"]
  expect tab.is_visible("These do nothing without a budget.") and tab.count(css(".amount")) == 0
  tab.click("Details of Bakery")
  expect not tab.is_visible("Offer less…")
  tab.press("escape")
  enter(tab, "Budget", "10,000")
  tab.click(role(:tab, "Board"))
  expect bands(tab) == ["Winners | Apiary | Bakery", "Reserves | Choir | Dance"]
}

test "an offer's warning follows another tab's budget, and its question goes when that's cleared" {
  set_time_limit(3m)
  tab = open_panel(fund_of(agreed_ballots))
  begin_offer(tab, "Bakery", "4000")
  save_elsewhere(tab, fund_of(agreed_ballots, budget: 20_000))
  expect warning(tab) == ["The winners would stay the same."]
  for budget in [none, some(Amount(10_000))] {
    save_elsewhere(tab, fund_of(agreed_ballots, budget: budget))
    expect not tab.is_visible("Offer it")
  }
}
