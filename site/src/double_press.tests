import test_tabs { BrowserTab, css, open_blank_tab, wait }
import ./page_helpers { hex, mark, open_puzzle }

with test_tabs

type Pointer = mouse | finger

// A place on the screen, whatever the page may come to have there.
data Place { x: F64, y: F64 }

fn open_sized(width: Int, height: Int) -> BrowserTab {
  tab = open_blank_tab()
  tab.resize(width, height)
  tab.visit("/")
  wait(50ms)
  tab
}

// The focus scrolls it into view.
fn place_of(tab: BrowserTab, target: Str) -> Place {
  tab.focus(target)
  box = tab.bounding_box(target)
  Place { x: box.x + box.width / 2.0, y: box.y + box.height / 2.0 }
}

fn press_at(tab: BrowserTab, pointer: Pointer, place: Place) {
  body = tab.bounding_box(css("body"))
  (x, y) = (place.x - body.x, place.y - body.y)
  match pointer {
    :mouse => {
      tab.point_at(css("body"), x, y)
      tab.pointer_down()
      tab.pointer_up()
    }
    :finger => {
      tab.finger_down(css("body"), x, y)
      tab.finger_up()
    }
  }
}

fn expect_only_the_nudge(tab: BrowserTab) {
  expect tab.has_text(css(".hint"), "On Tuesday cable C read 9")
  expect tab.count(css(".hint b")) == 0 and tab.is_visible("Tell me more")
  expect tab.count(css(".misty")) == 19 and tab.is_disabled("Undo")
}

test "three double clicks nudge, tell and mark" {
  tab = open_puzzle()
  tab.double_click("Hint")
  expect_only_the_nudge(tab)

  wait(1s)
  tab.double_click("Hint")
  expect tab.has_text(css(".hint b"), "there's a turbine on C3")
  expect tab.is_visible("0 of 5 turbines marked")

  wait(1s)
  tab.double_click("Mark it for me")
  expect tab.name_of(hex("C3")).starts_with("C3, turbine")
  expect tab.is_visible("1 of 5 turbines marked") and tab.count(css(".hint")) == 0
  tab.click("Undo")
  expect tab.is_disabled("Start over") and tab.is_disabled("Undo")
}

test "a double tap on Hint only nudges, though the page scrolls between the taps" {
  set_time_limit(120s)
  tab = open_sized(375, 630)
  place = place_of(tab, "Hint")
  press_at(tab, :finger, place)
  wait(200ms)
  press_at(tab, :finger, place)
  expect_only_the_nudge(tab)
}
