// The page opens on Croft 1. Its turbines are on C3, C4, C5, D3 and D4. On Monday the wind is from
// the north and the wyvern is on D4. On Tuesday it is from the north-east, and the wyvern is on D3.
import test_tabs { BrowserTab, css, open_tab, wait }
import ./helpers { hex_at }

// Opens the page, and waits for its puzzle to be set.
pub fn open_puzzle(address: Str = "/") -> BrowserTab {
  tab = open_tab(address)
  wait(50ms)
  tab
}

// Picks a moor from the list.
pub fn choose(tab: BrowserTab, title: Str) {
  tab.click(css(".chooser"))
  tab.click(css("a[aria-label='{title}']"))
  wait(50ms)
}

// Clicks one of a hint's buttons, and pauses so that the next click isn't half of a double one.
pub fn click_slowly(tab: BrowserTab, target: Str) {
  tab.click(target)
  wait(1s)
}

pub fn show_day(tab: BrowserTab, name: Str) { tab.click(css("[role=tab] b", text: name)) }

pub fn hex(name: Str) -> Text { css("#hex-{hex_at(name)}") }

// Picks up a tool, and clicks each of the named hexes.
pub fn mark(tab: BrowserTab, tool: Str, names: Str) {
  tab.click(tool)
  for name in names.words() { tab.click(hex(name)) }
}

pub fn solve(tab: BrowserTab) {
  mark(tab, "Turbine", "C3 C4 C5")
  mark(tab, "Wyvern", "D4")
  show_day(tab, "Tuesday")
  mark(tab, "Wyvern", "D3")
}
