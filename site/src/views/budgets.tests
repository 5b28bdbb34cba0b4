// Unless a test says otherwise, Apiary asks for 6,000, Bakery 5,000, Choir 3,000 and Dance
// 1,000.
import test_tabs { BrowserTab, css, role }
import ../pages {
  bands, begin_offer, drop_on, enter, move, open_each_way, open_panel, pick_up, put_on_paper,
  saved_panel, spending, spreadsheet_rows, warning,
}
import ../rules/helpers {
  agreed_ballots, divided_ballots, fund_of, level_ballots, with_moves, with_offer,
}

with test_tabs

test "a card that doesn't fit is passed over, and lower cards win" {
  set_time_limit(3m)
  tab = open_each_way(fund_of(agreed_ballots))
  expect bands(tab) == ["Winners | Apiary | Choir | Dance", "Reserves | Bakery"]
  expect spending(tab) == "10,000 of 10,000 awarded, with 0 left."
  expect tab.texts(css(".amount")) == ["6,000", "3,000", "1,000", "5,000"]
  expect tab.texts(css(".band-reserves .passed-over")) == ["Passed over with 4,000 left"]
  tab.click(role(:tab, "Pairs"))
  expect tab.texts(css(".heat-row button")) == ["1 ✓ Apiary", "2 Bakery", "3 ✓ Choir", "4 ✓ Dance"]
  expect tab.count(css(".heat-row.winner")) == 3 and tab.count(css(".last-winner")) == 0

  enter(tab, "Budget", "")
  expect tab.value("Number of awards") == "2"
  tab.click(role(:tab, "Board"))
  expect bands(tab) == ["Winners | Apiary | Bakery", "Reserves | Choir | Dance"]
  expect tab.count(css(".spending, .amount, .passed-over")) == 0
}

test "a drop suggests a place that fits the budget, or says that there's none" {
  set_time_limit(3m)
  tab = open_each_way(fund_of(agreed_ballots))
  for index in 0..=3 {
    pick_up(tab, "Bakery", ["up"] + List.filled(index, "right"))
    expect tab.is_visible("Bakery is {index + 1} of 4 in Winners.")
    tab.press("space")
    expect tab.value("New place") == "1"
    expect warning(tab) == ["Bakery would win an award.", "Apiary would miss out."]
    tab.press("escape")
  }

  drop_on(tab, css(".result-card strong", text: "Dance"), css(".band-reserves .cards"))
  expect tab.is_visible("No place would put Dance in Reserves.") and tab.count(css("dialog")) == 0
  expect bands(tab) == ["Winners | Apiary | Choir | Dance", "Reserves | Bakery"]
}

test "the card that beats every rival stays first, though it can't be funded" {
  set_time_limit(3m)
  tab = open_each_way(fund_of(agreed_ballots, budget: 5999))
  expect tab.texts(css("h2")) == ["Apiary beats every rival head to head"]
  expect bands(tab) == ["Winners | Bakery", "Reserves | Apiary | Choir | Dance"]
  expect tab.texts(css(".place")) == ["2", "1", "3", "4"]
  expect tab.texts(css(".passed-over"))
    == ["Passed over with 5,999 left", "Passed over with 999 left", "Passed over with 999 left"]
  expect spending(tab) == "5,000 of 5,999 awarded, with 999 left."
  pick_up(tab, "Apiary", ["up", "space"])
  expect tab.is_visible("No place would put Apiary in Winners.") and tab.count(css("dialog")) == 0
}

test "an offer stands in for its card's amount, until a new one replaces it" {
  set_time_limit(3m)
  tab = open_each_way(fund_of(agreed_ballots))
  begin_offer(tab, "Bakery", "4,000")
  expect warning(tab)
    == ["Bakery would win an award.", "Choir would miss out.", "Dance would miss out."]
  tab.type("Reason", "Ovens only")
  tab.click("Offer it")
  tab.reload()
  expect bands(tab) == ["Winners | Apiary | Bakery", "Reserves | Choir | Dance"]
  expect spending(tab) == "10,000 of 10,000 awarded, with 0 left."
  expect tab.texts(css(".band-winners .amount")) == ["6,000", "Offered 4,000 of 5,000"]
  expect tab.texts(css(".offer p")) == ["Bakery is offered 4,000", "Ovens only"]

  begin_offer(tab, "Bakery", "4,001")
  expect warning(tab)
    == ["Bakery would miss out.", "Choir would win an award.", "Dance would win an award."]
  tab.type("Reason", "And a tray")
  tab.click("Offer it")
  expect bands(tab) == ["Winners | Apiary | Choir | Dance", "Reserves | Bakery"]
  expect tab.texts(css(".offer p")) == ["Bakery is offered 4,001", "And a tray"]
}

test "an offer is refused unless it's less than was asked, and has a reason" {
  set_time_limit(3m)
  tab = open_panel(fund_of(agreed_ballots))
  begin_offer(tab, "Bakery", "")
  for (amount, reason, why) in [
    ("0", "Ovens only", "An amount has to be from 1 to 999,999,999."),
    ("5,000", "Ovens only", "An offer has to be less than was asked."),
    ("4,000", " ", ""),
  ] {
    tab.type("Amount offered", amount)
    tab.type("Reason", reason)
    tab.press("enter")
    expect tab.is_disabled("Offer it") and tab.texts(css("dialog .danger")).join("") == why
  }

  expect saved_panel(tab) == fund_of(agreed_ballots)
}

const unsettled: List<Text> = [
  "Winners",
  "Still to settle 10,000 left | Apiary | Bakery",
  "Reserves | Choir | Dance",
]

test "nothing below a dead heat wins or is passed over, even when it's moved into the middle" {
  set_time_limit(3m)
  tab = open_each_way(fund_of(level_ballots))
  expect bands(tab) == unsettled and tab.count(css(".passed-over")) == 0
  expect spending(tab) == "0 of 10,000 awarded, with 10,000 left."
  pick_up(tab, "Choir", ["up", "space"])
  expect tab.count(css("dialog, .toast")) == 0 and saved_panel(tab).moves.is_empty()
  expect move(tab, "Choir", 2) == ["The winners would stay the same."]
  expect bands(tab) == unsettled and tab.count(css(".passed-over")) == 0
}

test "settling a dead heat gives the lower cards their turn" {
  set_time_limit(3m)
  tab = open_each_way(fund_of(level_ballots))
  expect move(tab, "Bakery", 1) == [
    "Bakery would win an award.",
    "Apiary would miss out.",
    "Choir would win an award.",
    "Dance would win an award.",
  ]
  expect bands(tab) == ["Winners | Bakery | Choir | Dance", "Reserves | Apiary"]
  expect spending(tab) == "9,000 of 10,000 awarded, with 1,000 left."
  expect tab.texts(css(".passed-over")) == ["Passed over with 5,000 left"]
}

test "level cards aren't in a dead heat if both fit, or if only one can" {
  set_time_limit(3m)
  tab = open_each_way(fund_of(level_ballots, budget: 12_000))
  expect bands(tab) == ["Winners | Apiary | Bakery | Dance", "Reserves | Choir"]
  enter(tab, "Budget", "5,500")
  tab.click(role(:tab, "Board"))
  expect bands(tab) == ["Winners | Bakery", "Reserves | Apiary | Choir | Dance"]
  expect tab.texts(css(".passed-over"))[0] == "Passed over with 5,500 left"
  expect spending(tab) == "5,000 of 5,500 awarded, with 500 left."
}

test "a close call is one with money at stake" {
  tab = open_panel(fund_of(divided_ballots))
  expect tab.texts(css(".duel span")) == ["Apiary", "2–1", "Bakery"]
  enter(tab, "Budget", "11,000")
  tab.click(role(:tab, "Board"))
  expect tab.count(css(".duel")) == 0
}

test "the final list has what was asked and awarded, in plain digits in the spreadsheet" {
  set_time_limit(3m)
  tab = open_each_way(fund_of(agreed_ballots))
  expect spreadsheet_rows(tab) == [
    "Place,Proposal,Detail,Result,Asked,Awarded,Without one judge,The chair's moves",
    "1,Apiary,,Wins,6000,6000,Wins without any one judge,",
    "2,Bakery,,No award,5000,0,,",
    "3,Choir,,Wins,3000,3000,Wins without any one judge,",
    "4,Dance,,Wins,1000,1000,Wins without any one judge,",
  ]
  expect spending(tab) == "10,000 of 10,000 awarded, with 0 left."
  expect tab.texts(css(".entry strong")) == ["Apiary", "Choir", "Dance", "Bakery"]
  expect tab.texts(css(".asked")) == ["6,000", "3,000", "1,000", "5,000"]
  expect tab.texts(css(".awarded")) == ["6,000", "3,000", "1,000", "0"]
  expect tab.texts(css(".passed-over")) == ["Passed over with 4,000 left"]
}

test "a winner that needs its offer is there by the chair's decision, on paper too" {
  set_time_limit(3m)
  tab = open_each_way(with_offer(fund_of(agreed_ballots), "Bakery", 4000))
  expect spreadsheet_rows(tab)[2]
    == "2,Bakery,,Wins,5000,4000,By the chair's decision,Offered 4000: “Ovens only”"
  put_on_paper(tab)
  expect tab.texts(css("[aria-label=Winners] :is(.asked, .awarded, .finding, .chairs-note)")) == [
    "6,000", "6,000", "Wins without any one judge",
    "Offered 4,000: “Ovens only”", "5,000", "4,000", "By the chair's decision",
  ]
  expect tab.is_visible("Offered 4,000: “Ovens only”") and tab.is_visible("4,000")
  expect tab.is_visible("10,000 of 10,000 awarded, with 0 left.")
}

test "a move that decides for another card alone isn't the chair's decision for its own" {
  set_time_limit(3m)
  tab = open_each_way(fund_of(agreed_ballots, cutoff: 3))
  expect bands(tab) == ["Winners | Apiary | Choir", "Reserves | Bakery", "The rest | Dance"]
  expect spending(tab) == "9,000 of 10,000 awarded, with 1,000 left. The cut-off is place 3."
  expect move(tab, "Bakery", 4) == ["Dance would win an award."]
  expect bands(tab) == ["Winners | Apiary | Choir | Dance", "The rest | Bakery"]
  expect spreadsheet_rows(tab)[4] == "4,Bakery,,No award,5000,0,,Moved from 2: “Agreed” (decides)"
  enter(tab, "Cut-off", "")
  expect spreadsheet_rows(tab)[4]
    == "4,Bakery,,No award,5000,0,,Moved from 2: “Agreed” (only reorders)"
}

test "a card that's moved to last still wins if it fits, unless there's a cut-off above it" {
  set_time_limit(3m)
  tab = open_panel(fund_of("a>b>c a>b>c", amounts: [6000, 3000, 5000]))
  _ = move(tab, "Bakery", 3, reason: "Ineligible")
  expect spreadsheet_rows(tab)[3]
    == "3,Bakery,,Wins,3000,3000,Wins without any one judge,Moved from 2: “Ineligible” (only reorders)"
  expect tab.texts(css(".passed-over")) == ["Passed over with 4,000 left"]

  enter(tab, "Cut-off", "2")
  tab.click(role(:tab, "Board"))
  expect bands(tab) == ["Winners | Apiary", "Reserves | Choir", "The rest | Bakery"]
  expect tab.texts(css(".band-reserves .passed-over")) == ["Passed over with 4,000 left"]
  expect spreadsheet_rows(tab)[3]
    == "3,Bakery,,No award,3000,0,By the chair's decision,Moved from 2: “Ineligible” (decides)"
}

test "a move that decides under a budget only reorders once the budget is cleared" {
  set_time_limit(3m)
  var panel = fund_of("a>b>c a>b>c a>c>b", budget: 9000, amounts: [6000, 3000, 3000])
  panel.set_awards(1)
  tab = open_panel(panel)
  _ = move(tab, "Choir", 2)
  expect spreadsheet_rows(tab)[2]
    == "2,Choir,,Wins,3000,3000,By the chair's decision,Moved from 3: “Agreed” (decides)"
  enter(tab, "Budget", "")
  expect spreadsheet_rows(tab)[1..] == [
    "1,Apiary,,Wins,Wins without any one judge,",
    "2,Choir,,No award,,Moved from 3: “Agreed” (only reorders)",
    "3,Bakery,,No award,,",
  ]
}

test "the winners below a close pair depend on its judges too, however they're reordered" {
  set_time_limit(3m)
  findings = List<Text>.filled(3, "Depends on Ana and on Ben") + ["Dead heat without Ana or Ben"]
  tab = open_each_way(fund_of(divided_ballots))
  tab.click(role(:tab, "Final list"))
  expect tab.texts(css("[aria-label=Winners] strong")) == ["Apiary", "Choir", "Dance"]
  expect tab.texts(css(".finding")) == findings
  tab.click(role(:tab, "Board"))
  expect move(tab, "Dance", 1) == ["The winners would stay the same."]
  tab.click(role(:tab, "Final list"))
  expect tab.texts(css("[aria-label=Winners] strong")) == ["Dance", "Apiary", "Choir"]
  expect tab.texts(css(".chairs-note")) == ["Moved from 4: “Agreed” (only reorders)"]
  expect tab.texts(css(".finding")) == findings
}

test "the final list gives the money that's left for a dead heat, and an unranked card's offer" {
  set_time_limit(3m)
  panel = with_offer(fund_of("c>ab/d c>ab/d"), "Dance", 500)
  tab = open_panel(with_offer(with_moves(panel, [("Choir", 1)]), "Choir", 2500))
  expect spreadsheet_rows(tab)[1..] == [
    "1,Choir,,Wins,3000,2500,Wins without any one judge,Moved from 1: “Less urgent” (only reorders). Offered 2500: “Ovens only”",
    "2=,Apiary,,Dead heat,6000,0,,",
    "2=,Bakery,,Dead heat,5000,0,,",
    "–,Dance,,Unranked,1000,0,No judge ranked it,Offered 500: “Ovens only”",
  ]
  expect tab.has_text(css(".alert"), "Apiary and Bakery are level, with 7,500 left.")
}
