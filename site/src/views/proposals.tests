import random
import test_tabs { BrowserTab, css, open_tab, role }
import ../pages { enter, lookalike, open_proposals, press_each, save_elsewhere, saved_panel }
import ../rules/panel { Panel }
import ../rules/helpers { agreed_ballots, fund_of, id, panel_of, reopened }

with test_tabs

test "pasted proposals are added, and a repeat is left to be corrected" {
  tab = open_proposals(panel_of("a", ""))
  tab.type("New proposals", "Bakery | Ben\n\napiary | Again\nChoir")
  tab.click("Add 3 proposals")
  expect tab.texts(css(".proposal strong")) == ["Apiary", "Bakery", "Choir"]
  expect tab.value("New proposals") == "apiary | Again"
  expect tab.is_visible("Titles have to differ, so 1 line was left here.")
}

test "a reworded proposal keeps its marks, and a new one inherits none" {
  panel = reopened(panel_of("abc", "c>b>a"))
  tab = open_proposals(panel)
  tab.click("Edit Bakery")
  tab.type("Title", "Choir")
  tab.click("Save")
  expect tab.is_visible("Another proposal has that title.")
  tab.type("Title", "Brewery")
  tab.click("Save")
  tab.click("Remove Choir")
  tab.click("Remove")
  tab.type("New proposals", "Dance")
  tab.click("Add 1 proposal")
  tab.click("Go to the ballots")
  expect tab.is_visible("Handed in, with 1 not placed")
  tab.click("Begin the discussion")
  expect tab.texts(css(".band-winners strong")) == ["Brewery", "Apiary"]
  expect tab.texts(css(".no-tier strong")) == ["Dance"]
}

test "a rewording is dropped if another tab opens a different panel" {
  tab = open_proposals(panel_of("ab", ""))
  tab.click("Edit Bakery")
  expect tab.is_visible("Save")
  save_elsewhere(tab, lookalike(panel_of("ab", "")))
  expect not tab.is_visible("Save")
}

test "proposals that were typed and not yet added are still there after a look at the ballots" {
  tab = open_proposals(panel_of("a", ""))
  tab.type("New proposals", "Bakery | Ben\nChoir")
  tab.click("Go to the ballots")
  tab.click(role(:tab, "Proposals"))
  expect tab.value("New proposals") == "Bakery | Ben\nChoir"
  tab.click("Add 2 proposals")
  tab.reload()
  expect tab.count(css(".proposal")) == 3 and tab.value("New proposals") == ""
}

type Interruption = other_screen | ballot | reload | closed_tab | discussion

// Returns the tab that the chair carries on in.
fn interrupt(tab: BrowserTab, interruption: Interruption) -> BrowserTab {
  match interruption {
    :other_screen => tab.click(role(:tab, "Board"))
    :ballot => for target in ["Go to the ballots", "Change Ana's ballot", "I'm Ana", "Hand in"] {
      tab.click(target)
    }
    :reload => tab.reload()
    :closed_tab => {
      tab.close()
      return open_tab("/")
    }
    :discussion => {
      var panel = saved_panel(tab)
      panel.begin_discussion()
      save_elsewhere(tab, panel)
      panel.reopen_ballots()
      save_elsewhere(tab, panel)
    }
  }

  tab
}

// A number is saved as the focus leaves it, so none is typed last.
test "no interruption loses anything that the chair has typed on this screen" {
  set_time_limit(3m)
  prizes = if each(false, true) {
    [("Budget", "7,000"), ("Cut-off", "7")]
  } else {
    [("Budget", ""), ("Number of awards", "7")]
  }

  typed = [
    ("Name", "Spring grants"),
    prizes[0],
    prizes[1],
    ("Readers needed", "2"),
    ("New proposals", "Bakery | Ben\nCho"),
  ]
  panel = reopened(panel_of("a", "a"))
  first = open_proposals(panel)
  expect first.count(css("input, textarea")) == typed.size
  for (field, text) in typed {
    first.focus("Name")
    first.type(field, text)
  }

  tab = interrupt(first, Interruption.all[each(0..Interruption.all.size)])
  tab.click(role(:tab, "Proposals"))
  for (field, text) in typed { expect tab.value(field) == text }
}

test "a budget holds up the discussion until each proposal has an amount, which can be pasted" {
  tab = open_proposals(Panel("new"))
  tab.type("New proposals", "Apiary | Ana | $6,000\nEels")
  tab.click("Add 2 proposals")
  expect tab.texts(css(".proposal small")) == ["Ana · $6,000", ""]
  tab.click("Go to the ballots")
  tab.type("Judge's name", "Ana")
  tab.press("enter")
  tab.click("Rank here as Ana")
  press_each(tab, "12")
  tab.click("Hand in")
  expect not tab.is_disabled("Begin the discussion")
  judges = copy saved_panel(tab).judges

  enter(tab, "Budget", "10000")
  expect tab.texts(css(".amount")) == ["No amount", "No amount"]
  tab.click("Go to the ballots")
  expect tab.is_disabled("Begin the discussion")
  expect tab.has_text(css(".alert"), ", and Apiary and Eels have none.")

  tab.click(role(:tab, "Proposals"))
  apiary = saved_panel(tab).proposals.keys()[0]
  refused = "Choir | 1.500\nDance | 12,50\nFigs"
  tab.type("New proposals", "Apiary | $6,000\nBakery | Ben | £5000.00\n{refused}")
  tab.click("Add 5 proposals")
  expect tab.value("New proposals") == refused
  expect tab.texts(css(".leftovers p")) == [
    "3 lines were left here.",
    "“Choir | 1.500” An amount has to be whole, so a point can only come in a final “.00”.",
    "“Dance | 12,50” Commas can only mark the thousands, as in 12,500.",
    "“Figs” An amount is needed.",
  ]
  tab.reload()
  expect tab.texts(css(".proposal strong")) == ["Apiary", "Eels", "Bakery"]
  expect tab.texts(css(".proposal small")) == ["Ana · $6,000", "", "Ben"]
  expect tab.texts(css(".amount")) == ["6,000", "No amount", "5,000"]
  expect saved_panel(tab).judges == judges and saved_panel(tab).proposals.keys()[0] == apiary
  tab.click("Go to the ballots")
  expect tab.is_disabled("Begin the discussion")
    and tab.has_text(css(".alert"), ", and Eels has none.")

  tab.click(role(:tab, "Proposals"))
  tab.click("Edit Eels")
  tab.type("Amount", "0")
  expect tab.is_disabled("Save") and tab.is_visible("An amount has to be from 1 to 999,999,999.")
  tab.type("Amount", "€4,000")
  tab.click("Save")
  tab.click("Go to the ballots")
  tab.click("Begin the discussion")
  expect tab.texts(css(".band-winners strong")) == ["Apiary", "Eels"]
}

fn add_rows(tab: BrowserTab, rows: Str) {
  tab.type("New proposals", rows)
  tab.click(css("form button"))
}

// Gives each proposal's title and detail, and its amount if there's a budget.
fn listed(tab: BrowserTab) -> List<Text> { tab.texts(css(".proposal :is(strong, small, .amount)")) }

fn open_new_fund() -> BrowserTab {
  tab = open_proposals(Panel("new"))
  enter(tab, "Budget", "10,000")
  tab
}

test "a second applicant with the same title stays in the box, and changes no amount" {
  tab = open_new_fund()
  (north, south) = ("Garden\tNorth Ward\t5000", "Garden\tSouth Ward\t2000")
  for rows in if each(false, true) { [north, south] } else { ["{north}\n{south}", south] } {
    add_rows(tab, rows)
    expect tab.has_text(css("form"), "Titles have to differ") == (rows != north)
  }

  tab.click("Add 1 proposal")
  expect listed(tab) == ["Garden", "North Ward", "5,000"]
  expect tab.value("New proposals") == "Garden | South Ward | 2000"
  expect tab.texts(css(".leftovers p")) == [
    "1 line was left here.",
    "“Garden | South Ward | 2000” Titles have to differ, and a proposal with another detail has this one.",
  ]

  for (row, amount) in [("Garden | 4000", "4,000"), ("Garden\tnorth ward\t4500", "4,500")] {
    add_rows(tab, row)
    expect listed(tab) == ["Garden", "North Ward", amount] and tab.value("New proposals") == ""
  }
}

test "a title that's repeated within one paste stays in the box, until it's added again" {
  tab = open_new_fund()
  add_rows(tab, "Garden | 5000\nGarden | 2000")
  expect listed(tab) == ["Garden", "", "5,000"] and tab.value("New proposals") == "Garden | 2000"
  expect tab.texts(css(".leftovers p")) == [
    "1 line was left here.",
    "“Garden | 2000” An earlier line had the same title. Add it again to replace that amount.",
  ]
  tab.click("Add 1 proposal")
  expect listed(tab) == ["Garden", "", "2,000"] and tab.value("New proposals") == ""
}

test "a row without a valid amount doesn't make a later one with its title a repeat" {
  tab = open_new_fund()
  add_rows(tab, "Garden | soon\nGarden | 300")
  expect listed(tab) == ["Garden", "", "300"] and tab.value("New proposals") == "Garden | soon"
}

test "a taken title stays in the box as a title and a detail, or as cells if there's a budget" {
  tab = open_proposals(Panel("new"))
  add_rows(tab, "Apiary | Ana")
  add_rows(tab, "apiary\tBen\tNorth\t500")
  unpriced = "Titles have to differ, so 1 line was left here."
  expect tab.value("New proposals") == "apiary | Ben · North · 500"
  expect tab.texts(css("form [role=alert]")) == [unpriced]

  // That message outlasts a new budget, but one that goes line by line needs the budget.
  enter(tab, "Budget", "10,000")
  expect tab.texts(css("form [role=alert]")) == [unpriced]
  add_rows(tab, "apiary\tBen\tNorth\t500")
  expect tab.value("New proposals") == "apiary | Ben | North | 500"
  expect tab.texts(css("form [role=alert] p")) == [
    "1 line was left here.",
    "“apiary | Ben | North | 500” Titles have to differ, and a proposal with another detail has this one.",
  ]
  enter(tab, "Budget", "")
  expect tab.count(css("form [role=alert]")) == 0 and listed(tab) == ["Apiary", "Ana"]
}

test "a bar ends a title even among tabs, and a blank first cell is dropped" {
  tab = open_new_fund()
  add_rows(tab, "Youth | Art\tAl\t100\n\tBen\t5000")
  expect listed(tab) == ["Youth", "Art · Al", "100", "Ben", "", "5,000"]
}

test "a row that was added without a budget gets its amount when it's added again with one" {
  tab = open_proposals(Panel("new"))
  add_rows(tab, "Apiary\tTown Trust\t6000")
  enter(tab, "Budget", "10,000")
  add_rows(tab, "Apiary\tTown Trust\t6000")
  expect listed(tab) == ["Apiary", "Town Trust · 6000", "6,000"]
    and tab.value("New proposals") == ""
}

test "ditto marks lose no proposal, with a budget or without" {
  rows = "Apiary\tTown Trust\t6000\nBakery\t\"\t5000\nChoir\t\"\t3000\nDance\tDi\t1000"
  has_budget = each(true, false)
  tab = if has_budget { open_new_fund() } else { open_proposals(Panel("new")) }
  add_rows(tab, rows)
  expect tab.texts(css(".proposal strong")) == ["Apiary", "Bakery", "Choir", "Dance"]
  if has_budget {
    expect listed(tab)[3..9] == ["Bakery", `"`, "5,000", "Choir", `"`, "3,000"]
  }
}

test "marks that open one typed line and close another lose no proposal" {
  tab = open_proposals(Panel("new"))
  add_rows(tab, "\"Big Bake | Ben\nChoir | Cy\nVinyl 12\"")
  expect listed(tab) == [`"Big Bake`, "Ben", "Choir", "Cy", `Vinyl 12"`, ""]
}

test "a stray mark doesn't split another row" {
  tab = open_new_fund()
  add_rows(tab, "Apiary\t\"Bees\nand honey\"\t6000\nBakery\t\"\t5000\nChoir\tCy\t300")
  expect listed(tab)
    == ["Apiary", "Bees and honey", "6,000", "Bakery", `"`, "5,000", "Choir", "Cy", "300"]
  expect tab.value("New proposals") == ""
}

test "rows that stay in the box aren't joined by their marks" {
  tab = open_new_fund()
  add_rows(tab, "Bakery\t\"\nChoir\t300\nVinyl 12\"\tsoon")
  expect tab.is_visible("Add 2 proposals") and tab.is_visible("“Bakery | \"”")
  add_rows(tab, tab.value("New proposals").replace("soon", "500"))
  expect listed(tab) == ["Choir", "", "300", `Vinyl 12"`, "", "500"]
  expect tab.value("New proposals") == `Bakery | "`
}

data Row { title: Text, cells: List<Text>, amount: Int }

fn Row.line(self) -> Text { ([@title] + @cells + ["{@amount}"]).join(" | ") }

fn Row.has_title_of(self, other: Row) -> Bool { @title.lower_ascii() == other.title.lower_ascii() }

fn Row.is_rival_of(self, other: Row) -> Bool {
  shared = min(@cells.size, other.cells.size)
  @has_title_of(other)
    and @cells[..shared].join("/").lower_ascii() != other.cells[..shared].join("/").lower_ascii()
}

// There are so few words that rows often clash, and one word begins another.
fn random_row(edit dice: random.Rng) -> Row {
  words: List<Text> = ["North", "NORTH", "North Ward"]
  Row {
    title: ["Garden", "garden", "Pond"][dice.below(3)],
    cells: List.filled_by(dice.below(3), _ => words[dice.below(3)]),
    amount: 1 + dice.below(999),
  }
}

test "each row is added, sets its own proposal's amount, or stays in the box" (seed: u64) {
  set_time_limit(3m)
  var dice = random.new(seed), model = List<Row>()
  tab = open_new_fund()
  for _ in 0..4 {
    rows = List.filled_by(1 + dice.below(4), _ => random_row(edit dice))
    var taken = List<Row>(), left = List<Row>(), rivals = 0
    for row in rows {
      is_rival = (model + taken).any(other => row.is_rival_of(other))
      rivals += Int(is_rival)
      if is_rival or taken.any(other => row.has_title_of(other)) {
        left.push(row)
        continue
      }

      taken.push(row)
      if model.find_where(other => row.has_title_of(other)) is some(at) {
        model[at].amount = row.amount
      } else {
        model.push(row)
      }
    }

    add_rows(tab, rows.map(row => row.line()).join("\n"))
    expect listed(tab) == model.flat_map(row => [row.title, row.cells.join(" · "), "{row.amount}"])
    expect tab.value("New proposals") == left.map(row => row.line()).join("\n")
    expect tab.texts(css(".leftovers p")).count(it => it.contains("have to differ")) == rivals
  }
}

test "without a budget, an amount isn't shown, and a rewording keeps it" {
  panel = reopened(fund_of(agreed_ballots, budget: none))
  tab = open_proposals(panel)
  tab.click("Edit Bakery")
  expect tab.count(css(".amount")) == 0 and not tab.is_visible("Amount")
  tab.type("Title", "Brewery")
  tab.click("Save")
  expect saved_panel(tab).proposals[id('b')] == Proposal { title: "Brewery", amount: 5000 }
}
