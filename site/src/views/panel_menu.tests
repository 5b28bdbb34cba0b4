import test_tabs { BrowserTab, css, open_tab }
import ../pages { open_panel }
import ../rules/helpers { panel_of }

with test_tabs

fn choose(tab: BrowserTab, item: Str) {
  tab.click("Panel menu")
  tab.click(item)
}

test "a panel is replaced only after a question, and comes back from its file" {
  set_time_limit(3m)
  tab = open_panel(panel_of("abc", "c>b>a"))
  choose(tab, "Save to a file")
  choose(tab, "New panel")
  tab.click("Cancel")
  expect tab.count(css(".result-card")) == 3
  choose(tab, "New panel")
  tab.click("Replace")
  expect tab.is_visible("0 proposals")

  tab.add_file("notes.json", "application/json", "[]".bytes)
  tab.add_file("panel.json", "application/json", tab.downloads()[0].body)
  choose(tab, "Open a file…")
  tab.drop_files(css(".drop-zone"), ["notes.json"])
  expect tab.is_visible("That file isn't a saved panel.")
  tab.drop_files(css(".drop-zone"), ["panel.json"])
  expect tab.texts(css(".result-card strong")) == ["Choir", "Bakery", "Apiary"]

  choose(tab, "Open a file…")
  tab.drop_files(css(".drop-zone"), ["panel.json"])
  tab.click("Replace")
  expect tab.count(css("dialog")) == 0
}

test "a visitor can try a ballot in the sample" {
  tab = open_tab("/")
  tab.click("Try a ballot")
  expect tab.is_visible("Guest's ballot") and tab.is_visible("0 of 30 placed")
}

test "a saved panel that's damaged isn't passed over in silence" {
  tab = open_tab("/")
  tab.store(:unsent, "panel", "damaged")
  tab.reload()
  expect tab.has_text(css(".alert"), "couldn't be read")
}
