import test_tabs { css, open_tab }
import ../pages { open_panel }
import ../rules/helpers { panel_of, with_moves }

with test_tabs

// These were worked out from the sample's marks by a separate program.
test "a first visit shows the sample's winners" {
  tab = open_tab("/")
  expect tab.texts(css(".band-winners strong")) == [
    "Library of Things", "Community Fridge", "After-School Kitchen", "Winter Warm Rooms",
    "Street Defibrillators", "Free Swim Lessons", "Step-Free Shopfronts", "Repair Café",
  ]
  expect tab.texts(css(".band-winners .place")) == ["1", "2", "3", "4", "5", "6", "7", "8"]
  expect tab.count(css(".place", text: "26=")) == 2
  expect tab.count(css(".band-reserves .result-card")) == 8
  expect tab.count(css(".band-rest .result-card")) == 14
  expect tab.count(css(".result-card .circle")) == 6
}

test "a card shows its tiers, and is flagged only where the judges disagree" {
  tab = open_panel(panel_of("abc", "a>b>c a>b>c a>>c>>b a>c/b"))
  expect tab.texts(css(".band-winners .flag")) == ["Close", "Split"]
  expect tab.texts(css(".band-reserves .flag")) == ["Close"]
  bars = ".band-winners li:nth-child(2) .spread-bars"
  expect tab.attribute(css(bars), "aria-label") == "Strong 2, Weakest 1, Skipped 1"
  expect (tab.attribute(css("{bars} .tier-strong"), "style") else "").contains("50%")
}

test "a circle is drawn, with its scores and the win that was set aside" {
  tab = open_panel(panel_of("abc", "a>b>c a>b>c a>b>c b>c>a b>c>a c>a>b c>a>b"))
  expect tab.texts(css(".circle-link"))
    == ["Apiary beats Bakery 5–2", "Bakery beats Choir 5–2", "Choir beats Apiary 4–3 (set aside)"]
  expect tab.texts(css("h2")) == ["The combined board"]
  expect tab.texts(css("figure text")) == ["1", "2", "3"]
  expect tab.texts(css("figure .winner + text")) == ["1", "2"]
  expect tab.texts(css("figure .overruled text")) == ["3"]
  expect tab.texts(css(".duel span")) == ["Apiary", "3–4", "Choir"]
}

test "a panel that agrees is told that there's nothing to argue about" {
  tab = open_panel(panel_of("abc", "a>b>c a>b>c"))
  expect tab.texts(css("h2")) == ["Apiary beats every rival head to head"]
  expect tab.is_visible("There are none. No chain of wins leads back to where it began.")
  expect tab.is_visible("No winner is within a vote of a proposal that missed out.")
}

test "a long list of close calls is folded" {
  tab = open_panel(panel_of("abcdef", "a>b>c>d>ef"))
  expect tab.count(css(".duel")) == 6
  tab.click("Show all 8 close calls")
  expect tab.count(css(".duel")) == 8
}

test "a proposal that every judge skipped is set apart, with no place" {
  tab = open_panel(panel_of("abc", "b>c/a"))
  expect tab.texts(css(".no-tier strong")) == ["Apiary"]
  expect tab.texts(css(".place")) == ["1", "2", "–"]
}

test "every circle can be unfolded, and just their members are flagged" {
  tab = open_panel(panel_of("abcdefghij", "a>b b>c c>a d>e e>f f>d g>h h>i i>g j>a"))
  expect tab.count(css("figure")) == 2
  tab.click("Show all 3 circles")
  expect tab.count(css("figure")) == 3 and tab.count(css(".result-card .circle")) == 9
  expect tab.texts(css(".result-card strong"))[0] == "No. 10"
  expect tab.count(css(".band-winners li:first-child .circle")) == 0
}

test "no flag drops under a card's bars, and Close fits beside Dead heat" {
  set_time_limit(3m)
  tab = open_panel(with_moves(panel_of("abcd", "ab>c/d", awards: 1), [("Dance", 4)]))
  for width in [360, 800, 1100, 1280, 1400] {
    tab.resize(width, 900)
    for card in [".band-tied li:first-child", ".band-rest li:last-child"] {
      bars = tab.bounding_box(css("{card} .spread-bars"))
      flags = tab.bounding_boxes(css("{card} .flag"))
      expect not flags.is_empty() and flags.all(flag => flag.x >= bars.x + bars.width)
    }

    expect tab.texts(css(".band-tied li:first-child .flag")) == ["Dead heat", "Close"]
    [dead_heat, close] = tab.bounding_boxes(css(".band-tied li:first-child .flag")) else {
      panic("there are two")
    }

    if width >= 800 { expect dead_heat.y == close.y }
  }
}
