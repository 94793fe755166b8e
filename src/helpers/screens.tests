// Opens the page for someone, and reads what it shows.
import test_tabs { BrowserTab, css }
import server/scenarios { TestClient, wait }

// Returns the text of what matches on that screen, and closes the tab, which would otherwise follow
// the board through a long wait.
pub fn shown_at(viewer: TestClient, address: Str, selector: Str) -> List<Text> {
  tab = viewer.open_tab(address)
  found = tab.texts(css(selector))
  tab.close()
  found
}

// Returns the sentence about a grower's prospects, on the board at that address.
pub fn told_to(grower: TestClient, address: Str = "/") -> Text {
  shown_at(grower, address, ".prospects").join("")
}

// Opens that grower's record in the newest season.
pub fn open_record(viewer: TestClient, name: Str) -> BrowserTab {
  tab = viewer.open_tab("/")
  tab.click(css("tbody .name", text: name))
  tab
}

pub const declare_button = css(".own > button")

// With a window's width and height, this also waits for the dialog to settle in it.
pub fn open_declare_dialog(grower: TestClient, window: (Int, Int)? = none) -> BrowserTab {
  tab = grower.open_tab("/")
  if window is some((width, height)) { tab.resize(width, height) }
  tab.click(declare_button)
  if window is not none { wait(1s) }
  tab
}
