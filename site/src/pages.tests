// Helpers for the page tests.
import json
import test_tabs { BrowserTab, open_tab }
import ./rules/panel { Panel }

pub fn open_panel(panel: Panel) -> BrowserTab {
  tab = open_tab("/")
  tab.store(:unsent, "panel", json.encode(panel))
  tab.reload()
  tab
}
