// What the page shows, where more than one file of tests reads it.
import test_tabs { css }
import server/scenarios { TestClient }

pub const utc_warning = "Days are counted in UTC"

// Whether the overview warns about UTC, and whether the dialog that posts does. It needs a pipe
// called Kitchen, which March 19 suits.
pub fn utc_warnings(manager: TestClient) -> (Bool, Bool) {
  tab = manager.open_tab("/checks")
  on_overview = tab.has_text(css("main"), utc_warning)
  tab.click("Kitchen")
  tab.click("Friday, March 19 suits everyone")
  in_dialog = tab.has_text(css("dialog"), utc_warning)
  tab.close()
  (on_overview, in_dialog)
}
