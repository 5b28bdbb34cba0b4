import test_tabs { BrowserTab, css, open_tab, role }
import ./pages {
  bands, lookalike, move, open_panel, paper_width, press_each, put_on_paper, save_elsewhere,
  saved_panel, spreadsheet_rows, unranked_panel,
}
import ./rules/helpers { amended, fund_of, id, panel_of, reopened, titled, with_moves, with_offer }
import ./rules/lineup { Move }
import ./rules/money { Amount, max_amount }
import ./rules/panel { Name, Panel, Proposal }

with test_tabs

test "a committee goes from an empty panel to its final list" {
  set_time_limit(3m)
  tab = open_tab("/")
  tab.click("Start your own")
  tab.type("Name", "Spring grants")
  tab.type("Number of awards", "1")
  tab.type("New proposals", "Apiary\nBakery\nChoir")
  tab.click("Add 3 proposals")
  tab.click("Go to the ballots")

  // If the skips counted as last, the choir would lose.
  for (name, keys) in [("Ana", "12s"), ("Ben", "12s"), ("Cy", "231")] {
    tab.type("Judge's name", name)
    tab.press("enter")
    tab.click("Rank here as {name}")
    press_each(tab, keys)
    tab.click("Hand in")
  }

  tab.click("Begin the discussion")
  tab.click(role(:tab, "Final list"))
  tab.reload()
  expect tab.texts(css("h1")) == ["Spring grants"]
  expect tab.texts(css(".entry strong")) == ["Choir", "Apiary", "Bakery"]
  expect tab.texts(css(".fragile")) == ["Depends on Cy", "Wins without Cy"]
}

test "README.md's example runs as it's shown" {
  set_time_limit(3m)
  tab = open_tab("/")
  tab.click("Start your own")
  tab.type("Number of awards", "2")
  tab.type(
    "New proposals",
    "Apiary | Town Trust\nBakery | Mill Lane School\nChoir | St. Anne's Hall\nDance | Youth Arts",
  )
  tab.click("Add 4 proposals")
  tab.click("Go to the ballots")
  ballots = [("Ana", "1234"), ("Ben", "1324"), ("Cy", "s123")]
  for (name, _) in ballots {
    tab.type("Judge's name", name)
    tab.click("Add judge")
  }

  for (name, keys) in ballots {
    tab.click("Rank here as {name}")
    press_each(tab, keys)
    tab.click("Hand in")
  }

  tab.click("Begin the discussion")
  expect tab.texts(css("h2")) == ["Apiary beats every rival head to head"]
  expect bands(tab) == ["Winners | Apiary | Bakery", "Reserves | Choir | Dance"]
  expect tab.texts(css(".duel span")) == ["Bakery", "2–1", "Choir"]
  expect spreadsheet_rows(tab)[1..] == [
    "1,Apiary,Town Trust,Wins,Wins without any one judge,",
    "2,Bakery,Mill Lane School,Wins,Depends on Ana and on Cy,",
    "3,Choir,St. Anne's Hall,No award,Dead heat without Ana or Cy,",
    "4,Dance,Youth Arts,No award,,",
  ]

  tab.click(role(:tab, "Board"))
  expect move(tab, "Choir", 2, reason: "No other funding")
    == ["Choir would win an award.", "Bakery would miss out."]
  expect spreadsheet_rows(tab)[2]
    == "2,Choir,St. Anne's Hall,Wins,By the chair's decision,Moved from 3: “No other funding” (decides)"
}

fn sample_with(budget: Amount?) -> Panel {
  var panel = sample_panel()
  expect panel.set_budget(budget)
  panel
}

test "every screen fits a phone" {
  set_time_limit(3m)
  tab = open_panel(sample_with(each(none, some(Amount(60_000)))))
  tab.resize(360, 740)
  for screen in Screen.all {
    tab.click(role(:tab, screen.label))
    expect not tab.overflows_horizontally(css("html"))
    expect tab.bounding_box(css(".masthead")).height < 150.0
  }

  tab.click("Try a ballot")
  expect not tab.overflows_horizontally(css("html"))
}

test "every screen fits on paper, with thirty proposals and up to twenty judges" {
  set_time_limit(3m)
  sample = sample_with(each(none, some(Amount(max_amount))))
  added_judges = each(0, 13)
  panel = amended(sample, it => {
    it.set_amounts([titled(sample, "Library of Things")], 999_900_000)
    for at in 0..added_judges {
      judge = it.add_judge(Name("Freya Lindqvist {at}")) else panic("the names differ")
      it.replace_ballot(judge, sample.counted_ballots()[0].1)
    }
  })

  tab = open_panel(panel)
  for screen in Screen.all {
    tab.click(role(:tab, screen.label))
    put_on_paper(tab)
    expect not tab.overflows_horizontally(css("html"))

    // Paper can't be scrolled, so nothing may be wider than the page inside a box either.
    expect tab.bounding_boxes(css("h1, td, .cell"))
      .all(box => box.x + box.width <= F64(paper_width))
    tab.set_printing(false)
  }
}

test "random use doesn't break the page while judges are ranking" {
  set_time_limit(3m)
  open_panel(unranked_panel()).run_random_steps(60)
}

test "random use doesn't break the page during the discussion" {
  set_time_limit(3m)
  open_panel(panel_of("abcd", "a>b>c/d b>c>a/d c>a>b/d")).run_random_steps(60)
}

test "random use doesn't break the page during a discussion with a budget" {
  set_time_limit(3m)
  open_panel(with_offer(fund_of("a>b>c/d b>c>a/d c>a>b/d"), "Choir", 2000)).run_random_steps(60)
}

// Clicks up to a question, and says yes to it after another tab has opened a different panel.
fn expect_late_yes_ignored(panel: Panel, clicks: [Str], yes: Str) {
  tab = open_panel(panel)
  for target in clicks { tab.click(target) }
  save_elsewhere(tab, lookalike(panel))
  tab.click(yes)
  expect saved_panel(tab) == lookalike(panel)
}

// Ana has handed in, and Ben hasn't.
fn half_ranked_panel() -> Panel {
  var panel = reopened(panel_of("abc", "a>b>c"))
  _ = panel.add_judge("Ben")
  panel
}

test "a yes doesn't remove another panel's judge or proposal" {
  expect_late_yes_ignored(half_ranked_panel(), ["Remove Ana"], "Remove")
  expect_late_yes_ignored(half_ranked_panel(), [role(:tab, "Proposals"), "Remove Choir"], "Remove")
}

test "a yes doesn't open another panel's ballot, or begin its discussion" {
  expect_late_yes_ignored(half_ranked_panel(), ["Change Ana's ballot"], "I'm Ana")
  expect_late_yes_ignored(half_ranked_panel(), ["Begin the discussion"], "Begin anyway")
}

test "a ballot's question goes with it, so a yes can't hand it in to another panel" {
  tab = open_panel(half_ranked_panel())
  for target in ["Rank here as Ben", "Skip", "Hand in"] { tab.click(target) }
  expect tab.is_visible("Hand in anyway")
  save_elsewhere(tab, lookalike(half_ranked_panel()))
  expect not tab.is_visible("Hand in anyway") and saved_panel(tab) == lookalike(half_ranked_panel())
}

test "a yes doesn't withdraw another panel's moves" {
  moved = with_moves(panel_of("abc", "a>b>c"), [("Choir", 1)])
  expect_late_yes_ignored(moved, ["Withdraw move 1"], "Withdraw it")
  expect_late_yes_ignored(moved, [role(:tab, "Ballots"), "Reopen the ballots"], "Reopen")
}

test "a yes doesn't withdraw another panel's offer" {
  offered = with_offer(fund_of("a>b>c>d"), "Choir", 2000)
  expect_late_yes_ignored(offered, ["Withdraw the offer to Choir"], "Withdraw it")
}

test "a yes doesn't begin a discussion once another tab has set a budget that lacks amounts" {
  var panel = half_ranked_panel()
  tab = open_panel(panel)
  tab.click("Begin the discussion")
  expect panel.set_budget(100)
  save_elsewhere(tab, panel)
  tab.click("Begin anyway")
  expect saved_panel(tab) == panel and tab.has_text(css(".alert"), "Apiary, Bakery and Choir")
}

test "a yes doesn't replace another panel" {
  expect_late_yes_ignored(half_ranked_panel(), ["Panel menu", "New panel"], "Replace")
}

type Change = add_judge | add_proposal | take_back | hand_in | add_move | rename

// In a half-ranked panel, Ana is judge 4 and Ben is judge 5.
fn changed(take panel: Panel, change: Change) -> Panel {
  match change {
    :add_judge => _ = panel.add_judge("Cy")
    :add_proposal => _ = panel.add_proposal(Proposal { title: "Dance" })
    :take_back => panel.take_back(JudgeId(4))
    :hand_in => panel.hand_in(JudgeId(5))
    :add_move => panel.add_move(Move { proposal: id('b'), to: 1, reason: "Urgent" })
    :rename => panel.set_title("Spring grants")
  }

  panel
}

// Clicks up to a question, and says yes to it after another tab has changed this same panel.
fn expect_asked_again(
  panel: Panel,
  clicks: [Str],
  yes: Str,
  new_questions: [(Change, Str)],
  closed_by: Change? = none,
) {
  change = Change.all[each(0..Change.all.size)]
  tab = open_panel(panel)
  for target in clicks { tab.click(target) }
  latest = changed(saved_panel(tab), change)
  save_elsewhere(tab, latest)
  if change == closed_by {
    expect not tab.is_visible(yes) and saved_panel(tab) == latest
    return
  }

  tab.click(yes)
  if new_questions.first_where(((cause, _)) => cause == change) is some((_, question)) {
    expect saved_panel(tab) == latest and tab.has_text(css("dialog"), question)
    tab.click("Cancel")
    expect saved_panel(tab) == latest
  } else {
    expect not tab.is_visible(yes) and saved_panel(tab) != latest
  }
}

test "a yes leaves out only the judges that its question named" {
  expect_asked_again(half_ranked_panel(), ["Begin the discussion"], "Begin anyway", [
    (:add_judge, "without Ben and Cy?"),
    (:take_back, "without Ana and Ben?"),
  ])
}

test "a yes skips only as many cards as its question said" {
  expect_asked_again(
    half_ranked_panel(),
    ["Rank here as Ben", "Skip", "Hand in"],
    "Hand in anyway",
    [(:add_proposal, "3 cards not placed")],
    closed_by: :hand_in,
  )
}

test "a yes to reopening the ballots withdraws only the moves that its question counted" {
  moved = with_moves(panel_of("abc", "a>b>c"), [("Choir", 1)])
  expect_asked_again(moved, [role(:tab, "Ballots"), "Reopen the ballots"], "Reopen", [
    (:add_move, "2 moves"),
  ])
}

type Addition = one_proposal | two_proposals | judge

// Makes the additions, with the label in each name, and returns what each number then stands for.
fn names_after(tab: BrowserTab, additions: [Addition], label: Str) -> Map<Int, Text> {
  for at, addition in additions {
    name = "{label} {at}"
    if addition == :judge {
      tab.click(role(:tab, "Ballots"))
      tab.type("Judge's name", name)
      tab.click("Add judge")
    } else {
      tab.click(role(:tab, "Proposals"))
      tab.type("New proposals", if addition == :one_proposal { name } else { "{name}a\n{name}b" })
      tab.click(css("form button"))
    }
  }

  panel = saved_panel(tab)
  var names = Map<Int, Text>()
  for id, proposal in panel.proposals { names[Int(id)] = proposal.title }
  for id, judge in panel.judges { names[Int(id)] = judge.name }
  names
}

// Links, codes, the ballots that phones keep and open questions all rely on this.
test "two copies of a panel never give one number to two things" {
  set_time_limit(3m)
  (one, other) = (Addition.all[each(0..3)], Addition.all[each(0..3)])
  tab = open_panel(unranked_panel())
  earlier = names_after(tab, [one, other], "First")
  save_elsewhere(tab, unranked_panel())
  later = names_after(tab, [other, one], "Second")
  expect later.size == 7 + [one, other].count(addition => addition == :two_proposals)
  for number, name in later { expect (earlier.get(number) else name) == name }
}
