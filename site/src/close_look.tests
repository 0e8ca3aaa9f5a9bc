import test_tabs { BrowserTab, css, wait }
import ./page_helpers { Pointer, is_in_view, middle_of, open_puzzle, press_at }

with test_tabs

const back = "Back to the moor"

fn open_sized(moor: Str, width: Int, height: Int) -> BrowserTab {
  tab = open_puzzle("/?moor={moor}")
  tab.resize(width, height)
  tab
}

fn meter(name: Str) -> Text { css(".meter .tag", text: name) }
fn reading(name: Str) -> Text { css("[aria-label^='{name}:']") }
fn scrolled(tab: BrowserTab) -> F64 { -tab.bounding_box(css("body")).y }

// Turns the wheel until the target's foot is this far down the window, or the page ends.
fn scroll_until(tab: BrowserTab, target: Str, foot: Int) {
  tab.hover(target)
  box = tab.bounding_box(target)
  tab.scroll_by(target, 0.0, (box.y + box.height - F64(foot)).ceil())
  wait(1s)
}

// Presses one place in the window, however the page moves under it.
fn press(tab: BrowserTab, pointer: Pointer, target: Str, times: Int = 1) {
  place = middle_of(tab, target)
  for _ in 0..times {
    press_at(tab, pointer, place)
    wait(550ms)
  }

  wait(1s)
}

fn is_close_look_in_view(tab: BrowserTab, height: Int) -> Bool {
  [css(".close-look"), "Hint on this cable", css("#asked-ways [aria-expanded]")].all(part => {
    is_in_view(tab, part, F64(height))
  })
}

test "on a phone a tap on a meter goes to its closer look, and one more comes back" {
  set_time_limit(120s)
  tab = open_sized("summit-8", 375, 630)
  taps = each(1, 2)
  press(tab, :finger, meter("A"), times: taps)
  expect tab.texts(css(".close-look"))
    == ["On Monday cable A read 2, which is a single turbine. Your turbines make 0."]
  expect is_close_look_in_view(tab, 630) and is_in_view(tab, back, 630.0)

  press(tab, :finger, back, times: taps)
  expect is_in_view(tab, css(".moor"), 630.0) and tab.texts(css(".meter.chosen .tag")) == ["A"]
  expect tab.count(css(".cable.chosen")) == 1 and tab.is_disabled("Undo")
}

test "a reading at the foot of a phone's window brings its closer look into view" {
  set_time_limit(120s)
  tab = open_sized("summit-8", 375, 630)
  scroll_until(tab, "Monday, cable C: 0 of 8", 630)
  press(tab, :finger, "Monday, cable C: 0 of 8")
  expect tab.has_text(css(".close-look"), "cable C read 8") and is_close_look_in_view(tab, 630)
}

test "at 1366 by 650 a meter's closer look comes into view beside the moor" {
  set_time_limit(120s)
  tab = open_sized("summit-8", 1366, 650)
  press(tab, :mouse, meter("A"))
  expect is_close_look_in_view(tab, 650) and is_in_view(tab, css(".moor"), 650.0)
  expect not tab.is_visible(back)
}

test "at 1280 by 800 a meter's closer look is in view already, and the page doesn't move" {
  set_time_limit(120s)
  tab = open_sized("croft-1", 1280, 800)
  press(tab, :mouse, meter("A"))
  expect is_close_look_in_view(tab, 800) and scrolled(tab) == 0.0
}
