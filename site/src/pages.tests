// Helpers for the page tests.
import json
import test_tabs { BrowserTab, css, open_tab, role, wait }
import ./rules/helpers { entered_as, panel_of }
import ./rules/panel { Panel }

pub fn open_panel(panel: Panel) -> BrowserTab {
  tab = open_tab("/")
  save_elsewhere(tab, panel)
  tab.reload()
  tab
}

pub fn open_proposals(panel: Panel) -> BrowserTab {
  tab = open_panel(panel)
  tab.click(role(:tab, "Proposals"))
  tab
}

// The page hears this as another tab's change.
pub fn save_elsewhere(tab: BrowserTab, panel: Panel) {
  tab.store(:unsent, "panel", json.encode(panel))
}

pub fn saved_panel(tab: BrowserTab) -> Panel {
  json.try_decode<Panel>(tab.stored(:unsent, "panel") else "") else panic("a panel was saved")
}

// Drags a card with the mouse, and drops it at the start of a list.
pub fn drop_on(tab: BrowserTab, card: Str, list: Str) {
  tab.resize(1400, 1100)
  tab.point_at(card, 5.0, 5.0)
  tab.pointer_down()
  tab.point_at(list, 30.0, 30.0)
  wait(300ms)
  tab.point_at(list, 20.0, 20.0)
  wait(300ms)
  tab.pointer_up()
  wait(500ms)
}

// Lifts a card on the board by the keyboard, and presses these keys.
pub fn pick_up(tab: BrowserTab, title: Str, keys: [Str]) {
  tab.press_in("Move {title}", "space")
  for key in keys {
    tab.press(key)
    wait(300ms)
  }
}

// Has three proposals, and two judges who haven't started.
pub fn unranked_panel() -> Panel {
  var panel = panel_of("abc", "")
  _ = panel.add_judge("Ana")
  _ = panel.add_judge("Ben")
  panel
}

pub fn press_each(tab: BrowserTab, keys: Str) {
  for key in keys.chars { tab.press("{key}") }
}

// Every panel numbers its cards and judges from 1, so another's numbers can all be the same.
pub fn lookalike(panel: Panel) -> Panel {
  json.try_decode<Panel>(json.encode(panel).replace(`"id":"test"`, `"id":"other"`))
    else panic("only the id has changed")
}

// This many pixels fit between the margins of an A4 page.
pub const paper_width = 718

pub fn put_on_paper(tab: BrowserTab) {
  tab.resize(paper_width, 1000)
  tab.set_printing(true)
}

// Fills in a field on the Proposals screen, and saves it.
pub fn enter(tab: BrowserTab, field: Str, text: Str) {
  tab.click(role(:tab, "Proposals"))
  tab.type(field, text)
  tab.press("enter")
}

// Gives each band's heading, and then its cards by name.
pub fn bands(tab: BrowserTab) -> List<Text> {
  List.filled_by(tab.count(css(".tier")), at => {
    band = ".tier:nth-of-type({at + 1})"
    (tab.texts(css("{band} h3")) + tab.texts(css("{band} strong")).sorted()).join(" | ")
  })
}

pub fn choose_from_menu(tab: BrowserTab, item: Str) {
  tab.click("Panel menu")
  tab.click(item)
}

pub type Opening = button | drop

// Leaves any question unanswered.
pub fn open_file(tab: BrowserTab, contents: Str, opening: Opening = :drop) {
  choose_from_menu(tab, "Open a file…")
  give_file(tab, contents, opening: opening)
}

// Gives a file to the dialog that's asking for one.
pub fn give_file(tab: BrowserTab, contents: Str, opening: Opening = :drop) {
  tab.add_file("panel.json", "application/json", contents.bytes)
  match opening {
    :button => tab.type(css("input[type=file]"), "panel.json")
    :drop => tab.drop_files(css(".drop-zone"), ["panel.json"])
  }
}

// Tries the panel from the browser's storage, and then from a file, entered in the opposite order.
pub fn open_each_way(panel: Panel) -> BrowserTab {
  if each("storage", "file") == "storage" { return open_panel(panel) }
  backward = entered_as(panel, panel.proposals.keys().reversed())
  tab = open_panel(Panel("blank"))
  open_file(tab, json.encode(backward), opening: :button)
  tab
}

pub fn spending(tab: BrowserTab) -> Text { tab.texts(css(".spending")).join("") }

pub fn warning(tab: BrowserTab) -> List<Text> { tab.texts(css(".consequences p")) }

// Opens the question about a move, with the card's own place filled in.
pub fn begin_move(tab: BrowserTab, title: Str) {
  tab.click("Details of {title}")
  tab.click("Move…")
}

pub fn finish_move(tab: BrowserTab, reason: Str) {
  tab.type("Reason", reason)
  tab.click("Move it")
}

// Returns the warning that the chair was given.
pub fn move(tab: BrowserTab, title: Str, place: Int, reason: Str = "Agreed") -> List<Text> {
  begin_move(tab, title)
  tab.type("New place", "{place}")
  warned = warning(tab)
  finish_move(tab, reason)
  warned
}

pub fn begin_offer(tab: BrowserTab, title: Str, amount: Str) {
  tab.click("Details of {title}")
  tab.click("Offer less…")
  tab.type("Amount offered", amount)
}

// Leaves the final list showing.
pub fn spreadsheet_rows(tab: BrowserTab) -> List<Text> {
  tab.click(role(:tab, "Final list"))
  tab.click("Download CSV")
  file = tab.downloads().last()?.text() else panic("it was downloaded")
  file.replace("\u{feff}", "").replace(`"`, "").lines().map(line => "{line}")
}
