import test_tabs { BrowserTab, css, open_tab, role, wait }
import ../pages {
  choose_from_menu, drop_on, lookalike, open_file, open_panel, press_each, save_elsewhere,
  saved_panel, unranked_panel,
}
import ../rules/helpers { ballot_of, fund_of, id }
import ../rules/remote { read_invitation, reply_code }

with test_tabs

fn invite(chair: BrowserTab, name: Str) -> BrowserTab {
  chair.click("Send a link to {name}")
  chair.click("Copy")
  link = chair.copied() else panic("the link was copied")
  chair.click("Done")
  open_tab("/#{link.cut('#').1 else ""}", browser: "phone")
}

fn send_back(phone: BrowserTab, chair: BrowserTab) {
  phone.click("Hand in")
  chair.type("Ballot code", phone.value("Your code"))
  chair.click("Add ballot")
}

test "a judge ranks on their own phone, and can send a second thought" {
  set_time_limit(3m)
  chair = open_panel(unranked_panel())
  phone = invite(chair, "Ben")
  press_each(phone, "5")
  phone.reload()
  press_each(phone, "s5")
  send_back(phone, chair)
  expect chair.texts(css(".judge small")) == ["Not started", "Handed in"]

  phone.click("Change my ballot")
  drop_on(phone, css("strong", text: "Choir"), css(".tier-strongest .cards"))
  send_back(phone, chair)
  chair.click("Replace")
  chair.click("Begin the discussion")
  chair.click("Begin anyway")
  expect chair.texts(css(".band-winners strong")) == ["Choir", "Apiary"]
  expect chair.texts(css(".no-tier strong")) == ["Bakery"]
}

test "a phone keeps each judge's ballot apart, and each panel's" {
  chair = open_panel(unranked_panel())
  press_each(invite(chair, "Ben"), "12")
  expect invite(chair, "Ben").is_visible("2 of 3 placed")
  expect invite(chair, "Ana").is_visible("0 of 3 placed")
  save_elsewhere(chair, lookalike(unranked_panel()))
  expect invite(chair, "Ben").is_visible("0 of 3 placed")
}

test "a code is stored as its own judge's ballot, which a no doesn't replace" {
  chair = open_panel(unranked_panel())
  phone = invite(chair, "Ben")
  press_each(phone, "2s1")
  send_back(phone, chair)
  chair.click("Begin the discussion")
  chair.click("Cancel")

  invitation = read_invitation(phone.address().cut('=').1 else "") else panic("the link is whole")
  chair.type("Ballot code", reply_code(invitation, ballot_of("a>b>c")))
  chair.click("Add ballot")
  chair.click("Cancel")
  chair.click("Begin the discussion")
  chair.click("Begin anyway")
  expect saved_panel(chair).counted_ballots() == [("Ben", ballot_of("c>a/b"))]
}

test "a damaged code or link is explained" {
  chair = open_panel(unranked_panel())
  chair.type("Ballot code", "hello")
  chair.click("Add ballot")
  expect chair.is_visible("That isn't a whole ballot code. Ask the judge to copy it again.")
  expect open_tab("/#ballot=hello").is_visible("This link is damaged")
}

test "a replacement that comes too late isn't reported as in" {
  chair = open_panel(unranked_panel())
  phone = invite(chair, "Ben")
  press_each(phone, "123")
  send_back(phone, chair)
  expect chair.is_visible("Ben's ballot is in")
  wait(1m)
  phone.click("Change my ballot")
  send_back(phone, chair)
  projector = open_tab("/")
  projector.click("Begin the discussion")
  projector.click("Begin anyway")
  chair.click("Replace")
  expect chair.is_visible("The ballots are already locked.")
  expect not chair.is_visible("Ben's ballot is in")
}

test "a replacement isn't reported as in if its judge was removed while the question was open" {
  chair = open_panel(unranked_panel())
  phone = invite(chair, "Ben")
  press_each(phone, "123")
  send_back(phone, chair)
  wait(1m)
  phone.click("Change my ballot")
  send_back(phone, chair)
  projector = open_tab("/")
  projector.click("Remove Ben")
  projector.click("Remove")
  chair.click("Replace")
  expect not chair.is_visible("Ben's ballot is in")
  expect chair.is_visible("That ballot's judge is no longer on this panel.")
}

test "a replacement doesn't go into a panel that was opened meanwhile" {
  chair = open_panel(unranked_panel())
  phone = invite(chair, "Ben")
  press_each(phone, "123")
  send_back(phone, chair)
  phone.click("Change my ballot")
  send_back(phone, chair)
  other = lookalike(unranked_panel())
  save_elsewhere(chair, other)
  chair.click("Replace")
  expect saved_panel(chair) == other
  expect chair.is_visible("Another tab has opened a different panel, so nothing was changed.")
}

fn add_proposal(chair: BrowserTab, title: Str) {
  chair.click(role(:tab, "Proposals"))
  chair.type("New proposals", title)
  chair.click("Add 1 proposal")
  chair.click("Go to the ballots")
}

test "a code from before an older file was opened doesn't rank a card that its judge never saw" {
  set_time_limit(3m)
  chair = open_panel(unranked_panel())
  choose_from_menu(chair, "Save to a file")
  add_proposal(chair, "Dance")
  phone = invite(chair, "Ben")
  press_each(phone, "2341")

  open_file(chair, chair.downloads()[0].text())
  chair.click("Replace")
  add_proposal(chair, "Elms")
  send_back(phone, chair)
  chair.click("Begin the discussion")
  chair.click("Begin anyway")
  expect chair.texts(css(".band-winners strong")) == ["Apiary", "Bakery"]
  expect chair.texts(css(".no-tier strong")) == ["Elms"]
}

test "a code doesn't wipe out a ballot that its judge has begun here, without a yes" {
  chair = open_panel(unranked_panel())
  phone = invite(chair, "Ben")
  press_each(phone, "123")
  chair.click("Rank here as Ben")
  press_each(chair, "s21")
  chair.click("Finish later")
  before = saved_panel(chair)
  send_back(phone, chair)
  expect saved_panel(chair) == before
  expect chair.is_visible("Replace the ballot that Ben has begun here?")
  chair.click("Replace")
  chair.click("Begin the discussion")
  chair.click("Begin anyway")
  expect saved_panel(chair).counted_ballots() == [("Ben", ballot_of("a>b>c"))]
}

test "a judge who has handed in can rank a late proposal, without the chair opening their ballot" {
  chair = open_panel(unranked_panel())
  phone = invite(chair, "Ben")
  press_each(phone, "234")
  send_back(phone, chair)
  add_proposal(chair, "Dance")

  again = invite(chair, "Ben")
  expect again.is_visible("3 of 4 placed")
  again.press("1")
  send_back(again, chair)
  chair.click("Replace")
  chair.click("Begin the discussion")
  chair.click("Begin anyway")
  expect chair.texts(css(".result-card strong")) == ["Dance", "Apiary", "Bakery", "Choir"]
}

type Progress = not_started | begun | handed_in | taken_back

test "however far a judge has got, they can be sent a link, which shows and changes no ballot" {
  var panel = unranked_panel()
  ben = panel.judges.keys()[1]
  progress = Progress.all[each(0..Progress.all.size)]
  if progress != :not_started { panel.mark(ben, id('a'), :ranked(:strong)) }
  if progress is :handed_in | :taken_back { panel.hand_in(ben) }
  if progress == :taken_back { panel.take_back(ben) }
  chair = open_panel(panel)
  expect invite(chair, "Ben").is_visible("0 of 3 placed") and saved_panel(chair) == panel
}

test "a ballot's cards show their amounts just if there's a budget, here and by link" {
  has_budget = each(false, true)
  var panel = fund_of("", budget: if has_budget { 10_000 } else { none })
  _ = panel.add_judge("Ana")
  chair = open_panel(panel)
  phone = invite(chair, "Ana")
  chair.click("Rank here as Ana")
  for tab in [chair, phone] {
    expect tab.count(css(".pile strong")) == 4
    expect tab.texts(css(".dealer .amount, .pile .amount")).join(" ")
      == if has_budget { "6,000 6,000 5,000 3,000 1,000" } else { "" }
  }
}
