// What the page shows, where more than one file of tests reads it.
import test_tabs { css }
import server/scenarios { TestClient }

pub const utc_warning = "Days are counted in UTC"

// Whether the overview warns about UTC, and whether the dialog that posts does. It needs a pipe
// called Kitchen, which March 19 suits.
pub fn utc_warnings(manager: TestClient) -> (Bool, Bool) {
  tab = manager.open_tab("/checks")
  on_overview = tab.has_text(css("main"), utc_warning)
  tab.click("Kitchen")
  tab.click("Friday, March 19 suits everyone")
  in_dialog = tab.has_text(css("dialog"), utc_warning)
  tab.close()
  (on_overview, in_dialog)
}

// Takes the tower's Kitchen A, which 4A has reopened since March 18, through three more edits.
pub fn expect_complete_without_4a(manager: TestClient, kitchen: Str) {
  tab = manager.open_tab("/checks/{kitchen}/edit")
  tab.click("5A")
  tab.type("Name", "Sink A")
  expect not tab.has_text(css("form"), "reopens")
  tab.click("Save")
  for label in ["5A", "4A"] {
    expect tab.texts(css("h1")) == ["Sink A"]
    expect tab.texts(css("header .badge")) == ["Needs a date"]
    for target in ["Edit", label, "Save"] { tab.click(target) }
  }

  expect tab.is_visible("Completed on Mar 18, 2027")
}
