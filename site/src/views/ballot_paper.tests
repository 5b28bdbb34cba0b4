import test_tabs { BrowserTab, css, open_tab, role }
import ../pages { drop_on, open_panel, press_each, saved_panel, unranked_panel }
import ../rules/helpers { ballot_of, panel_of }

with test_tabs

fn open_anas_ballot() -> BrowserTab {
  tab = open_panel(unranked_panel())
  tab.click("Rank here as Ana")
  tab
}

fn cards_in(tab: BrowserTab, list: Str) -> List<Text> { tab.texts(css("section.{list} strong")) }

test "cards are placed by dragging, by the buttons and by the keys" {
  set_time_limit(3m)
  tab = open_anas_ballot()
  expect tab.is_disabled("Hand in")
  drop_on(tab, css("strong", text: "Choir"), css(".tier-strongest .cards"))
  tab.click("Skip")
  tab.press("4")
  expect cards_in(tab, "tier-strongest") == ["Choir"] and cards_in(tab, "tier-weak") == ["Bakery"]
  expect cards_in(tab, "no-tier") == ["Apiary"] and tab.is_visible("Every card is placed")
  drop_on(tab, css("strong", text: "Choir"), css(".pile .cards"))
  expect cards_in(tab, "pile") == ["Choir"]
}

fn open_six_cards() -> BrowserTab {
  var panel = panel_of("abcdef", "")
  _ = panel.add_judge("Ana")
  tab = open_panel(panel)
  tab.click("Rank here as Ana")
  tab
}

fn hand_in_and_count(tab: BrowserTab) -> List<(Text, Ballot)> {
  tab.click("Hand in")
  tab.click("Begin the discussion")
  saved_panel(tab).counted_ballots()
}

test "each button's own tier is what gets counted" {
  tab = open_six_cards()
  for tier in ["weak", "strongest", "middling", "weakest", "strong"] { tab.click("Rank as {tier}") }
  tab.click("Skip")
  expect hand_in_and_count(tab) == [("Ana", ballot_of("b>e>c>a>d/f"))]
}

test "the tier of the row that a card is dropped in is what gets counted" {
  set_time_limit(3m)
  tab = open_six_cards()
  expect tab.texts(css(".tier h3"))[..5] == ["Strongest", "Strong", "Middling", "Weak", "Weakest"]
  for row in [4, 1, 3, 5, 2, 6] {
    drop_on(tab, css(".pile li:first-child strong"), css(".tier:nth-child({row}) .cards"))
  }

  expect hand_in_and_count(tab) == [("Ana", ballot_of("b>e>c>a>d/f"))]
}

test "each key's own tier is what gets counted, for all thirty cards of an eighth judge" {
  set_time_limit(3m)
  tab = open_tab("/")
  tab.click("Try a ballot")
  press_each(tab, "41352s".repeat(5) + "1")
  counted = hand_in_and_count(tab)
  expect counted.size == 8 and counted[7].0 == "Guest"
  dealt = ballot_of("b>e>c>a>d/f")
  for at in 0..30 {
    expect counted[7].1.mark(ProposalId(at + 1)) == dealt.mark(ProposalId(at % 6 + 1))
  }
}

test "Undo takes back one card at a time, and the keys still work afterward" {
  tab = open_anas_ballot()
  press_each(tab, "25")
  tab.press("ctrl+z")
  expect cards_in(tab, "pile") == ["Bakery", "Choir"] and cards_in(tab, "tier-strong") == ["Apiary"]
  tab.click("Undo")
  expect tab.is_disabled("Undo")
  press_each(tab, "35")
  expect cards_in(tab, "tier-middling") == ["Apiary"]
    and cards_in(tab, "tier-weakest") == ["Bakery"]
}

test "a key that's held down places one card" {
  tab = open_anas_ballot()
  tab.key_down("1")
  tab.key_repeat("1")
  tab.key_up("1")
  expect tab.is_visible("1 of 3 placed")
}

test "a drag that's interrupted places nothing" {
  set_time_limit(3m)
  tab = open_anas_ballot()
  tab.point_at(css("strong", text: "Choir"), 5.0, 5.0)
  tab.pointer_down()
  tab.point_at(css(".tier-strongest .cards"), 30.0, 30.0)
  tab.press("2")
  tab.press("escape")
  tab.pointer_up()
  expect tab.is_visible("0 of 3 placed") and cards_in(tab, "pile") == ["Apiary", "Bakery", "Choir"]
}

test "an unfinished ballot is kept, and the next judge sees none of it" {
  tab = open_anas_ballot()
  tab.press("1")
  tab.click("Finish later")
  expect tab.texts(css(".judge small")) == ["1 of 3 placed", "Not started"]
  tab.click("Rank here as Ben")
  expect tab.is_visible("0 of 3 placed") and tab.is_disabled("Undo")
  tab.reload()
  tab.click("Rank here as Ana")
  expect cards_in(tab, "tier-strongest") == ["Apiary"]
}

test "handing in early asks first, and so does opening a ballot that's handed in" {
  tab = open_anas_ballot()
  tab.press("1")
  tab.click("Hand in")
  tab.click("Cancel")
  tab.click("Hand in")
  expect tab.is_visible("Hand in with 2 cards not placed?")
  tab.press("2")
  tab.click("Hand in anyway")
  expect tab.is_visible("Handed in, with 2 not placed")
  tab.click("Change Ana's ballot")
  tab.click("I'm Ana")
  tab.click("Finish later")
  expect tab.is_visible("0 of 2 handed in")
}

test "two judges can rank at once in two tabs" {
  ana = open_anas_ballot()
  ben = open_tab("/")
  ben.click("Rank here as Ben")
  for (first, second) in [("3", "s"), ("2", "4"), ("1", "1")] {
    ana.press(first)
    ben.press(second)
  }

  ana.click("Hand in")
  ben.click("Hand in")
  expect ana.is_visible("2 of 2 handed in")
  ana.click("Begin the discussion")
  expect ana.texts(css(".result-card strong")) == ["Choir", "Bakery", "Apiary"]
}

test "a ballot closes if the chair begins the discussion in another tab" {
  chair = open_anas_ballot()
  ben = open_tab("/")
  ben.click("Rank here as Ben")
  press_each(chair, "123")
  chair.click("Hand in")
  expect ben.is_visible("Ben's ballot")
  chair.click("Begin the discussion")
  chair.click("Begin anyway")
  expect not ben.is_visible("Ben's ballot")

  // Ben may have left that screen by now, so his ballot mustn't come back by itself.
  chair.click(role(:tab, "Ballots"))
  chair.click("Reopen the ballots")
  expect not ben.is_visible("Ben's ballot") and ben.is_visible("Rank here as Ben")
}
