import json
import test_tabs { BrowserTab, css, wait }
import ./helpers { hexes_at }
import ./page_helpers {
  Place, Pointer, click_slowly, hex, middle_of, open_puzzle, open_sized, press_at,
}
import ./sheet { Sheet }

with test_tabs

// The focus scrolls it into view.
fn place_of(tab: BrowserTab, target: Str) -> Place {
  tab.focus(target)
  middle_of(tab, target)
}

fn expect_only_the_nudge(tab: BrowserTab) {
  expect tab.has_text(css(".hint"), "On Tuesday cable C read 9")
  expect tab.count(css(".hint b")) == 0 and tab.is_visible("Tell me more")
  expect tab.count(css(".misty")) == 19 and tab.is_disabled("Undo")
}

test "three double clicks nudge, tell and mark" {
  tab = open_puzzle()
  tab.double_click("Hint")
  expect_only_the_nudge(tab)

  wait(1s)
  tab.double_click("Hint")
  expect tab.has_text(css(".hint b"), "there's a turbine on C3")
  expect tab.is_visible("0 of 5 turbines marked")

  wait(1s)
  tab.double_click("Mark it for me")
  expect tab.name_of(hex("C3")).starts_with("C3, turbine")
  expect tab.is_visible("1 of 5 turbines marked") and tab.count(css(".hint")) == 0
  tab.click("Undo")
  expect tab.is_disabled("Start over") and tab.is_disabled("Undo")
}

test "a double tap on Hint only nudges, though the page scrolls between the taps" {
  set_time_limit(120s)
  tab = open_sized("croft-1", 375, 630)
  place = place_of(tab, "Hint")
  press_at(tab, :finger, place)
  wait(200ms)
  press_at(tab, :finger, place)
  expect_only_the_nudge(tab)
}

// A1 is wrong, and all that's missing is Tuesday's perch.
fn nearly_solved() -> Sheet {
  var marks = Sheet()
  marks.fill_blanks(:turbine, hexes_at("A1 C3 C4 C5 D3 D4"), :here)
  marks.fill_blanks(:wyvern(0), hexes_at("D4"), :here)
  marks.fill_blanks(:wyvern(1), hexes_at("C3 C4 C5 D4"), :not_here)
  marks
}

// Takes Croft 1 through every stage of a correction, a step, and the step that solves it.
test "a double press on any of a hint's buttons does just what one press of h does" {
  set_time_limit(5m)
  (width, height) = each((375, 630), (740, 340), (1280, 800))
  (pointer, gap, drift) =
    each((Pointer.mouse, 0ms, 0.0), (Pointer.mouse, 450ms, 3.0), (Pointer.finger, 200ms, 15.0))
  uses_the_panel = each(false, true)
  tab = open_sized("croft-1", width, height)
  keyed = open_sized("croft-1", width, height, browser: "keyed")
  for it in [tab, keyed] {
    it.store(:unsent, "sheet-croft-1", json.encode(nearly_solved()))
  }

  for stage in 0..9 {
    wait(1s)
    place =
      place_of(tab, if uses_the_panel and stage % 3 > 0 { css(".hint .primary") } else { "Hint" })
    press_at(tab, pointer, place)
    wait(gap)
    press_at(tab, pointer, Place { x: place.x - drift, y: place.y - drift })
    keyed.press("h")
    expect tab.screen() == keyed.screen()
  }

  expect tab.is_visible("The mist has lifted!")
}

test "clicks a second apart count separately" {
  tab = open_puzzle()
  for target in ["Hint", each("Hint", "Tell me more"), each("Hint", "Mark it for me")] {
    click_slowly(tab, target)
  }

  expect tab.name_of(hex("C3")).starts_with("C3, turbine")
}

test "each press of a key counts, however quick, and even just after a click" {
  tab = open_puzzle()
  key = each("h", "enter", "space")
  if each(false, true) { tab.click("Hint") } else { tab.press_in("Hint", key) }
  for _ in 0..2 { tab.press(key) }
  expect tab.name_of(hex("C3")).starts_with("C3, turbine")
}

test "quick clicks elsewhere still count after a hint, even two on one hex" {
  tab = open_puzzle()
  tab.click("Hint")
  tab.double_click(hex("A1"))
  expect tab.name_of(hex("A1")) == "A1"
  tab.click("Undo")
  expect tab.name_of(hex("A1")).starts_with("A1, turbine")
}

fn follows_a_click(after_ms: F64, away: F64, click_count: Int) -> Bool {
  first = PointerEvent { time_stamp: 5000.0, client_x: 100.0, client_y: 300.0, click_count: 1 }
  is_second_half(first, PointerEvent {
    ..first,
    time_stamp: 5000.0 + after_ms,
    client_y: 300.0 - away,
    click_count,
  })
}

test follows_a_click {
  0.0, 0.0, 1     => true
  500.0, 40.0, 1  => true
  200.0, 60.0, 1  => false
  800.0, 0.0, 1   => false
  800.0, 0.0, 2   => true
  200.0, 150.0, 2 => true
  1000.0, 0.0, 2  => false
}
