import test_tabs { css, open_tab }
import ../pages { open_panel }
import ../rules/helpers { panel_of }

with test_tabs

// These were worked out from the sample's marks by a separate program.
test "a first visit shows the sample's winners" {
  tab = open_tab("/")
  expect tab.texts(css(".band-winners strong")) == [
    "Library of Things", "Community Fridge", "After-School Kitchen", "Winter Warm Rooms",
    "Street Defibrillators", "Free Swim Lessons", "Repair Café", "Step-Free Shopfronts",
  ]
  expect tab.texts(css(".band-winners .place")) == ["1", "2", "3", "4", "5", "6", "7=", "7="]
  expect tab.count(css(".band-reserves .result-card")) == 8
  expect tab.count(css(".band-rest .result-card")) == 14
  expect tab.count(css(".result-card .circle")) == 6
}

test "a card shows its tiers, and is flagged only where the judges disagree" {
  tab = open_panel(panel_of("abc", "a>b>c a>b>c a>>c>>b a>c/b"))
  expect tab.texts(css(".band-winners .flag")) == ["Close", "Split"]
  expect tab.texts(css(".band-reserves .flag")) == ["Close"]
  bars = ".band-winners li:nth-child(2) .spread-bars"
  expect tab.attribute(css(bars), "aria-label") == "Strong 2, Weakest 1, Skipped 1"
  expect (tab.attribute(css("{bars} .tier-strong"), "style") else "").contains("50%")
}
