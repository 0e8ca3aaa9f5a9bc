// The page opens on Croft 1. Its turbines are on C3, C4, C5, D3 and D4. On Monday the wind is from
// the north and the wyvern is on D4. On Tuesday it is from the north-east, and the wyvern is on D3.
import test_tabs { BrowserTab, css, open_tab, wait }
import ./helpers { hex_at }
import ./moor

// A moor is set off the page's thread, so it comes a moment after the rest of the page.
pub fn wait_for_moor() { wait(50ms) }

pub fn visit(tab: BrowserTab, address: Str) {
  tab.visit(address)
  wait_for_moor()
}

pub fn reload(tab: BrowserTab) {
  tab.reload()
  wait_for_moor()
}

pub fn open_puzzle(address: Str = "/", browser: Str = "tab") -> BrowserTab {
  tab = open_tab(address, browser: browser)
  wait_for_moor()
  tab
}

pub fn open_sized(slug: Str, width: Int, height: Int, browser: Str = "tab") -> BrowserTab {
  tab = open_puzzle("/?moor={slug}", browser: browser)
  tab.resize(width, height)
  tab
}

// Picks a moor from the list.
pub fn choose(tab: BrowserTab, title: Str) {
  tab.click(css(".chooser"))
  tab.click(css("a[aria-label='{title}']"))
  wait_for_moor()
}

// Clicks a button that minds double clicks, and pauses so that the next click isn't half of one.
pub fn click_slowly(tab: BrowserTab, target: Str) {
  tab.click(target)
  wait(1s)
}

pub fn show_day(tab: BrowserTab, name: Str) { tab.click(css("[role=tab] b", text: name)) }

// These are targets, for names such as "C3", "C", "Monday, cable C" and "C3 C4 C5".
pub fn hex(name: Str) -> Text { css("#hex-{hex_at(name)}") }
pub fn meter(name: Str) -> Text { css(".meter .tag", text: name) }
pub fn reading(name: Str) -> Text { css("[aria-label^='{name}:']") }
pub fn way(title: Str) -> Text { css(".way[aria-label^='{title}.']") }

// Picks up a tool, and clicks each of the named hexes.
pub fn mark(tab: BrowserTab, tool: Str, names: Str) {
  tab.click(tool)
  for name in names.words() { tab.click(hex(name)) }
}

pub fn solve(tab: BrowserTab) {
  mark(tab, "Turbine", "C3 C4 C5")
  mark(tab, "Wyvern", "D4")
  show_day(tab, "Tuesday")
  mark(tab, "Wyvern", "D3")
}

pub fn solve_by_hints(tab: BrowserTab) {
  while tab.count(css(".finish")) == 0 { tab.press("h") }
}

pub fn is_in_view(tab: BrowserTab, target: Str, window_height: F64) -> Bool {
  box = tab.bounding_box(target)

  // A browser scrolls by whole pixels.
  box.y.round() >= 0.0 and (box.y + box.height).floor() <= window_height
}

pub type Pointer = mouse | finger

// A place on the screen, whatever the page may come to have there.
pub data Place { x: F64, y: F64 }

pub fn middle_of(tab: BrowserTab, target: Str) -> Place {
  box = tab.bounding_box(target)
  Place { x: box.x + box.width / 2.0, y: box.y + box.height / 2.0 }
}

pub fn press_at(tab: BrowserTab, pointer: Pointer, place: Place) {
  body = tab.bounding_box(css("body"))
  (x, y) = (place.x - body.x, place.y - body.y)
  match pointer {
    :mouse => {
      tab.point_at(css("body"), x, y)
      tab.pointer_down()
      tab.pointer_up()
    }
    :finger => {
      tab.finger_down(css("body"), x, y)
      tab.finger_up()
    }
  }
}

// Takes a closer look at a reading, unless it's chosen already.
pub fn look_at(tab: BrowserTab, name: Str) {
  if tab.attribute(reading(name), "aria-pressed") != "true" { tab.click(reading(name)) }
}

pub fn show_ways(tab: BrowserTab, name: Str) {
  tab.click(reading(name))
  click_slowly(tab, "Show the ways")
}

// All that's written on each way that shows.
pub fn way_texts(tab: BrowserTab) -> List<Text> {
  List.filled_by(tab.count(css(".way")), at => {
    row = ".ways li:nth-child({at + 1})"
    "{tab.texts(css("{row} strong"))[0]}. {tab.texts(css("{row} small")).join(" ")}"
  })
}

pub fn way_titles(tab: BrowserTab) -> Text { tab.texts(css(".way strong")).join(", ") }

pub fn choose_way(tab: BrowserTab, title: Str) { tab.click(way(title)) }

// The names of the hexes that have a sketched turbine.
pub fn sketched(tab: BrowserTab) -> Text {
  drawn = List
    .filled_by(moor.hex_count, at => at)
    .filter(at => { tab.count(css(".sketched[data-hex='{at}']")) > 0 })

  drawn.map(at => moor.hex_name(at)).join(" ")
}

// Croft 1's cable C, on Tuesday.
pub const seven_ways: List<Text> = [
  "C1 C2 C3. Tuesday: wyvern off the cable.",
  "C2 C3 C4. Tuesday: wyvern off the cable.",
  "C3 C4 C5. Tuesday: wyvern off the cable.",
  "C1 C2 C3 C4. Tuesday: wyvern on C1 or C4.",
  "C1 C2 C3 C5. Tuesday: wyvern on C5.",
  "C1 C3 C4 C5. Tuesday: wyvern on C1.",
  "C2 C3 C4 C5. Tuesday: wyvern on C2 or C5.",
]
