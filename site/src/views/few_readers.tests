// Unless a test says otherwise, there are two awards, two readers are needed, and only Ana has read
// Choir.
import test_tabs { BrowserTab, css, role }
import ../pages {
  bands, begin_move, enter, finish_move, lookalike, move, open_each_way, open_panel, put_on_paper,
  save_elsewhere, saved_panel, spending, spreadsheet_rows, warning,
}
import ../rules/helpers { amended, fund_of, id, needing, panel_of, with_moves, with_offer }
import ../rules/lineup { Place }
import ../rules/panel { Panel, Proposal }

with test_tabs

const late_entry = "a>c>b>d a>b>d/c a>b>d/c"
const one_of_two = "Read by 1 of the 2 needed"
const sure = "Wins without any one judge"

fn panel_with(ballots: Str, readers: Int = 2) -> Panel {
  needing(fund_of(ballots, budget: none), readers)
}

// Nobody places Eels, so it's no rival.
fn with_eels(panel: Panel) -> Panel {
  amended(panel, it => { _ = it.add_proposal(Proposal { title: "Eels" }) })
}

// Leaves the board showing.
fn need(tab: BrowserTab, readers: Str) {
  enter(tab, "Readers needed", readers)
  tab.click(role(:tab, "Board"))
}

// Leaves the final list showing.
fn findings(tab: BrowserTab) -> List<Text> {
  tab.click(role(:tab, "Final list"))
  tab.texts(css(".entry strong, .finding")).chunks(2).map(pair => pair.join(": "))
}

test "a card that one judge read is unranked, until one reader is enough" {
  set_time_limit(3m)
  tab = open_each_way(panel_with(late_entry))
  expect bands(tab)
    == ["Winners | Apiary | Bakery", "Reserves | Dance", "Unranked Too few readers | Choir"]
  expect tab.texts(css(".place")) == ["1", "2", "3", "–"]
  expect tab.texts(css(".few-readers")) == [one_of_two]
  expect tab.texts(css(".no-tier .few-readers")) == [one_of_two]
  expect findings(tab) == ["Apiary: {sure}", "Bakery: {sure}", "Dance: ", "Choir: {one_of_two}"]
  expect spreadsheet_rows(tab)[4] == "–,Choir,,Unranked,{one_of_two},"

  judges = copy saved_panel(tab).judges
  for entry in ["1", "0", "2.5", ""] {
    need(tab, entry)
    expect saved_panel(tab).readers_needed == 1 and saved_panel(tab).judges == judges
  }

  tab.reload()
  expect bands(tab) == ["Winners | Apiary | Choir", "Reserves | Bakery | Dance"]
  expect tab.count(css(".few-readers")) == 0
  expect findings(tab)[1] == "Choir: Depends on Ana"
}

test "the winners don't depend on a judge just because every reader is needed" {
  set_time_limit(3m)
  tab = open_each_way(panel_with(late_entry, readers: 3))
  expect tab.texts(css(".few-readers")) == ["Read by 1 of the 3 needed"]
  tab.click("Details of Choir")
  expect tab.texts(css("dialog .few-readers")) == ["Read by 1 of the 3 needed"]
  tab.press("escape")
  expect findings(tab)
    == ["Apiary: {sure}", "Bakery: {sure}", "Dance: ", "Choir: Read by 1 of the 3 needed"]
}

test "the chair can place a card with too few readers, and the move outlasts the number" {
  set_time_limit(3m)
  tab = open_each_way(panel_with(late_entry))
  expect move(tab, "Choir", 2, reason: "Read aloud")
    == ["Choir would win an award.", "Bakery would miss out."]
  expect bands(tab) == ["Winners | Apiary | Choir", "Reserves | Bakery | Dance"]
  expect tab.texts(css(".band-winners li:nth-child(2) :is(.few-readers, .chair)"))
    == [one_of_two, "Added by the chair"]
  finding = "By the chair's decision. {one_of_two}"
  expect findings(tab)[1] == "Choir: {finding}"
  expect spreadsheet_rows(tab)[2]
    == "2,Choir,,Wins,{finding},Added by the chair: “Read aloud” (decides)"
  put_on_paper(tab)
  expect tab.is_visible(finding)
  tab.set_printing(false)

  need(tab, "1")
  expect tab.texts(css(".move p")) == ["Choir to place 2", "Read aloud"]
  expect spreadsheet_rows(tab)[2]
    == "2,Choir,,Wins,Depends on Ana,Moved from 2: “Read aloud” (only reorders)"
}

const uneven_reading = "a>c>b>d a>b>d a"

test "a higher number asks before it unranks a moved card, and a yes withdraws the move" {
  set_time_limit(3m)
  tab = open_each_way(panel_with(uneven_reading, readers: 1))
  _ = move(tab, "Choir", 4, reason: "Should not win")
  moved = saved_panel(tab)
  enter(tab, "Readers needed", "3")
  expect tab.texts(css("dialog h2")) == ["Withdraw the move of Choir?"]
  tab.click("Cancel")
  expect tab.value("Readers needed") == "1" and saved_panel(tab) == moved

  enter(tab, "Readers needed", "3")
  tab.click("Withdraw it")
  expect tab.value("Readers needed") == "3"
  tab.click(role(:tab, "Board"))
  expect tab.count(css(".move")) == 0
  expect bands(tab) == ["Winners | Apiary", "Unranked Too few readers | Bakery | Choir | Dance"]

  _ = move(tab, "Choir", 2, reason: "Read aloud")
  need(tab, "4")
  expect tab.count(css("dialog")) == 0 and saved_panel(tab).readers_needed == 4
  expect tab.texts(css(".move p")) == ["Choir to place 2", "Read aloud"]
  expect bands(tab)[0] == "Winners | Apiary | Choir"
}

test "a yes to more readers withdraws every move of each card that's named, and nothing else" {
  unmoved = with_offer(needing(fund_of(uneven_reading), 2), "Bakery", 4000)
  moves = [
    ("Dance", Place(1)), ("Choir", Place(2)), ("Bakery", Place(4)), ("Apiary", Place(3)),
    ("Dance", Place(4)),
  ]
  tab = open_panel(with_moves(unmoved, moves))

  // Choir already has too few readers, and Apiary beats every rival.
  enter(tab, "Readers needed", "4")
  expect tab.texts(css("dialog h2")) == ["Withdraw the 3 moves of Bakery and Dance?"]
  tab.click("Withdraw them")
  expect saved_panel(tab) == with_moves(needing(unmoved, 4), [("Choir", 2), ("Apiary", 3)])
}

test "a yes to more readers withdraws only the moves that it counted, and only from that panel" {
  unmoved = panel_with(uneven_reading, readers: 1)
  moved = with_moves(unmoved, [("Choir", 4)])
  (latest, question, after) = each<(Panel, Text, Panel?)>(
    (with_moves(moved, [("Dance", 1)]), "Withdraw the 2 moves of Choir and Dance?", none),
    (with_moves(moved, [("Choir", 4)]), "Withdraw the 2 moves of Choir?", none),
    (with_moves(unmoved, [("Dance", 1)]), "Withdraw the move of Dance?", none),
    (
      with_moves(moved, [("Apiary", 2)]),
      "",
      some(with_moves(needing(unmoved, 3), [("Apiary", 2)])),
    ),
    (lookalike(moved), "", none),
  )
  tab = open_panel(moved)
  enter(tab, "Readers needed", "3")
  save_elsewhere(tab, latest)
  tab.click("Withdraw it")
  expect tab.texts(css("dialog h2")).join("") == question
    and saved_panel(tab) == (after else latest)
}

test "a higher number asks about a moved card however the chair leaves the field" {
  set_time_limit(3m)
  unmoved = panel_with(uneven_reading, readers: 1)
  tab = open_panel(with_moves(unmoved, [("Choir", 4)]))
  tab.click(role(:tab, "Proposals"))
  tab.type("Readers needed", "3")
  if each(false, true) { tab.press("tab") } else { tab.click(role(:tab, "Final list")) }
  tab.click("Withdraw it")
  expect saved_panel(tab) == needing(unmoved, 3) and tab.count(css("dialog")) == 0
}

test "a card that was moved down wins, unasked, when a higher number unranks the one above it" {
  set_time_limit(3m)
  tab = open_panel(panel_of("abc", "a>c>b a>c"))
  _ = move(tab, "Choir", 3)
  expect bands(tab) == ["Winners | Apiary | Bakery", "Reserves | Choir"]
  need(tab, "2")
  expect tab.count(css("dialog")) == 0
  expect spreadsheet_rows(tab)[2..] == [
    "2,Choir,,Wins,{sure},Moved from 2: “Agreed” (only reorders)",
    "–,Bakery,,Unranked,{one_of_two},",
  ]
}

test "a second reader is enough, in the recounts too" {
  set_time_limit(3m)
  tab = open_each_way(panel_with("a>c>b>d a>c>b>d a>b>d/c"))
  expect bands(tab) == ["Winners | Apiary | Choir", "Reserves | Bakery | Dance"]
  expect not tab.has_text(css("main"), "Read by")
  expect findings(tab) == ["Apiary: {sure}", "Choir: {sure}", "Bakery: ", "Dance: "]
}

test "an unplaced card or an open ballot adds no reader, and a card with none keeps its words" {
  set_time_limit(3m)
  panel = amended(with_eels(panel_with("a>c>b>d a>b>d/c a>b>d")), it => {
    it.mark(it.add_judge("Di") else panic("the name is free"), id('c'), :ranked(:strong))
  })

  tab = open_each_way(panel)
  expect bands(tab)[2] == "Unranked Too few readers | Choir | Eels"
  expect tab.texts(css(".few-readers")) == [one_of_two]
  expect findings(tab)[3..].sorted() == ["Choir: {one_of_two}", "Eels: No judge ranked it"]
  put_on_paper(tab)
  expect tab.is_visible(one_of_two) and tab.is_visible("No judge ranked it")
}

test "a card that beats every rival comes first, however many readers are needed" {
  set_time_limit(3m)
  tab = open_each_way(with_eels(panel_with("c>a>b>d a>b>d/c a>b>d/c")))
  expect tab.texts(css("h2")) == ["Choir beats every rival head to head"]
  expect tab.texts(css(".band-winners li:first-child .few-readers")) == [one_of_two]
  expect spreadsheet_rows(tab)[1..] == [
    "1,Choir,,Wins,Depends on Ana. {one_of_two},",
    "2,Apiary,,Wins,{sure},",
    "3,Bakery,,No award,Wins without Ana,",
    "4,Dance,,No award,,",
    "–,Eels,,Unranked,No judge ranked it,",
  ]

  need(tab, "4")
  expect tab.texts(css("h2")) == ["Choir beats every rival head to head"]
  expect bands(tab)
    == ["Winners | Choir", "Unranked Too few readers | Apiary | Bakery | Dance | Eels"]
}

test "a card that wasn't compared with one rival doesn't beat them all" {
  set_time_limit(3m)
  tab = open_each_way(with_eels(panel_with("c>a>b a>b>d/c a>b>d/c")))
  expect bands(tab)
    == ["Winners | Apiary | Bakery", "Reserves | Dance", "Unranked Too few readers | Choir | Eels"]
}

test "a recount doesn't bring in a card that would beat every rival there" {
  set_time_limit(3m)
  tab = open_each_way(panel_with("c>a>b>d a>c>b>d a>b>d", readers: 3))
  expect bands(tab)[2] == "Unranked Too few readers | Choir"
  expect findings(tab)[..2] == ["Apiary: {sure}", "Bakery: {sure}"]
}

test "a recount doesn't unrank a card that no longer beats every rival there" {
  set_time_limit(3m)
  tab = open_each_way(panel_with("c>a>b>d ac>b>d a>b>d", readers: 3))
  expect bands(tab) == ["Winners | Apiary | Choir", "Reserves | Bakery | Dance"]
  expect findings(tab)[..2] == ["Choir: {sure}. Read by 2 of the 3 needed", "Apiary: {sure}"]
}

test "a card with too few readers makes no circle" {
  set_time_limit(3m)
  tab = open_each_way(panel_with("a>d>c>b a>b>d/c a>b>d/c"))
  expect tab.count(css("figure, .result-card .circle")) == 0
  expect findings(tab)[..2] == ["Apiary: {sure}", "Bakery: Depends on Ben and on Cy"]
  expect tab.texts(css("[aria-label=Winners] strong")) == ["Apiary", "Bakery"]
  need(tab, "1")
  expect bands(tab)
    == ["Winners | Apiary", "Still to settle 1 award left | Bakery | Choir | Dance", "Reserves"]
  expect tab.count(css("figure")) == 1 and tab.count(css(".band-tied .circle")) == 3
}

test "a card with too few readers takes none of the budget" {
  set_time_limit(3m)
  tab = open_each_way(needing(fund_of(late_entry), 2))
  expect bands(tab)
    == ["Winners | Apiary | Dance", "Reserves | Bakery", "Unranked Too few readers | Choir"]
  expect spending(tab) == "7,000 of 10,000 awarded, with 3,000 left."
  expect tab.texts(css(".passed-over")) == ["Passed over with 4,000 left"]
  expect spreadsheet_rows(tab)[4] == "–,Choir,,Unranked,3000,0,{one_of_two},"
  need(tab, "1")
  expect bands(tab) == ["Winners | Apiary | Choir | Dance", "Reserves | Bakery"]
  expect spending(tab) == "10,000 of 10,000 awarded, with 0 left."
}

test "the heading says that the leader beats a card with too few readers only if it does" {
  for (ballots, rivals) in [
    (late_entry, "every rival head to head"),
    ("c>a>b a>b>d/c a>b>d/c", "every rival that has enough readers"),
    ("ac>b>d a>b>d/c a>b>d/c", "every rival that has enough readers"),
    ("a>b>d/c a>b>d/c", "every rival head to head"),
  ] {
    expect open_panel(panel_with(ballots)).texts(css("h2")) == ["Apiary beats {rivals}"]
  }
}

test "the heading names a leader that's ranked alone only if it has too few readers" {
  tab = open_panel(panel_of("ab", "a>b a"))
  expect tab.texts(css("h2")) == ["Apiary beats every rival head to head"]
  need(tab, "2")
  expect tab.texts(css("h2")) == ["The combined board"]
  expect bands(tab) == ["Winners | Apiary", "Unranked Too few readers | Bakery"]
  need(tab, "3")
  expect tab.texts(css("h2")) == ["Apiary beats every rival head to head"]
  expect tab.texts(css(".band-winners .few-readers")) == ["Read by 2 of the 3 needed"]
}

test "Pairs leaves out a card with too few readers, and says why" {
  tab = open_panel(panel_with(late_entry))
  rule = "A proposal is ranked only if at least 2 judges put it in a tier, or it beats every rival head to head."
  tab.click(role(:tab, "Pairs"))
  expect tab.texts(css(".heat-row button")) == ["1 Apiary", "2 Bakery", "3 Dance"]
  expect tab.is_visible(rule) and tab.count(css("ol li")) == 5
  need(tab, "1")
  tab.click(role(:tab, "Pairs"))
  expect tab.count(css(".heat-row button")) == 4 and tab.count(css("ol li")) == 4
}

test "a move's warning follows a number that another tab sets meanwhile, and both are kept" {
  set_time_limit(3m)
  tab = open_panel(panel_with(late_entry, readers: 1))
  begin_move(tab, "Choir")
  expect warning(tab) == ["The winners would stay the same."]
  save_elsewhere(tab, panel_with(late_entry))
  expect warning(tab) == ["Choir would win an award.", "Bakery would miss out."]
  finish_move(tab, "Read aloud")
  expect saved_panel(tab).readers_needed == 2 and saved_panel(tab).moves.size == 1
}

test "random use doesn't break the page when some cards, or all, have too few readers" {
  set_time_limit(3m)
  open_panel(needing(fund_of(late_entry), each(2, 4))).run_random_steps(60)
}
