import test_tabs { BrowserTab, css, open_tab, role }
import ../pages { lookalike, open_panel, save_elsewhere, saved_panel }
import ../rules/helpers { panel_of }

with test_tabs

test "pasted proposals are added, and a repeat is left to be corrected" {
  tab = open_panel(panel_of("a", ""))
  tab.click(role(:tab, "Proposals"))
  tab.type("New proposals", "Bakery | Ben\n\napiary | Again\nChoir")
  tab.click("Add 3 proposals")
  expect tab.texts(css(".proposal strong")) == ["Apiary", "Bakery", "Choir"]
  expect tab.value("New proposals") == "apiary | Again"
  expect tab.is_visible("Titles have to differ, so 1 line was left here.")
}

test "a reworded proposal keeps its marks, and a new one inherits none" {
  var panel = panel_of("abc", "c>b>a")
  panel.reopen_ballots()
  tab = open_panel(panel)
  tab.click(role(:tab, "Proposals"))
  tab.click("Edit Bakery")
  tab.type("Title", "Choir")
  tab.click("Save")
  expect tab.is_visible("Another proposal has that title.")
  tab.type("Title", "Brewery")
  tab.click("Save")
  tab.click("Remove Choir")
  tab.click("Remove")
  tab.type("New proposals", "Dock")
  tab.click("Add 1 proposal")
  tab.click("Go to the ballots")
  expect tab.is_visible("Handed in, with 1 not placed")
  tab.click("Begin the discussion")
  expect tab.texts(css(".band-winners strong")) == ["Brewery", "Apiary"]
  expect tab.texts(css(".no-tier strong")) == ["Dock"]
}

test "during the discussion the awards can change, but the proposals can't" {
  tab = open_panel(panel_of("abc", "c>b>a"))
  tab.click(role(:tab, "Proposals"))
  expect tab.count(css(".proposal")) == 3 and tab.count(css(".proposal button, textarea")) == 0
  for number in ["1", "0", ""] {
    tab.type("Number of awards", number)
    tab.press("enter")
  }

  tab.click(role(:tab, "Board"))
  expect tab.texts(css(".band-winners strong")) == ["Choir"]
}

test "a rewording is dropped if another tab opens a different panel" {
  tab = open_panel(panel_of("ab", ""))
  tab.click(role(:tab, "Proposals"))
  tab.click("Edit Bakery")
  expect tab.is_visible("Save")
  save_elsewhere(tab, lookalike(panel_of("ab", "")))
  expect not tab.is_visible("Save")
}

test "proposals that were typed and not yet added are still there after a look at the ballots" {
  tab = open_panel(panel_of("a", ""))
  tab.click(role(:tab, "Proposals"))
  tab.type("New proposals", "Bakery | Ben\nChoir")
  tab.click("Go to the ballots")
  tab.click(role(:tab, "Proposals"))
  expect tab.value("New proposals") == "Bakery | Ben\nChoir"
  tab.click("Add 2 proposals")
  tab.reload()
  expect tab.count(css(".proposal")) == 3 and tab.value("New proposals") == ""
}

type Interruption = other_screen | ballot | reload | closed_tab | discussion

// Returns the tab that the chair carries on in.
fn interrupt(tab: BrowserTab, interruption: Interruption) -> BrowserTab {
  match interruption {
    :other_screen => tab.click(role(:tab, "Board"))
    :ballot => for target in ["Go to the ballots", "Change Ana's ballot", "I'm Ana", "Hand in"] {
      tab.click(target)
    }
    :reload => tab.reload()
    :closed_tab => {
      tab.close()
      return open_tab("/")
    }
    :discussion => {
      var panel = saved_panel(tab)
      panel.begin_discussion()
      save_elsewhere(tab, panel)
      panel.reopen_ballots()
      save_elsewhere(tab, panel)
    }
  }

  tab
}

// The number of awards is saved as the focus leaves it, so it isn't typed last.
test "no interruption loses anything that the chair has typed on this screen" {
  set_time_limit(3m)
  typed = [
    ("Name", "Spring grants"), ("Number of awards", "7"), ("New proposals", "Bakery | Ben\nCho"),
  ]
  var panel = panel_of("a", "a")
  panel.reopen_ballots()
  first = open_panel(panel)
  first.click(role(:tab, "Proposals"))
  expect first.count(css("input, textarea")) == typed.size
  for (field, text) in typed { first.type(field, text) }
  tab = interrupt(first, Interruption.all[each(0..Interruption.all.size)])
  tab.click(role(:tab, "Proposals"))
  for (field, text) in typed { expect tab.value(field) == text }
}
