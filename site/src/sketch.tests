import test_tabs { BrowserTab, css, wait }
import ./helpers { hexes_at }
import ./page_helpers {
  choose_way, click_slowly, hex, is_in_view, mark, open_puzzle, open_sized, reload, show_day,
  show_ways, sketched, way, way_titles,
}

with test_tabs

// On Tuesday cable 5 read 2, so a lone turbine on C5 needs shelter from C3 and C4.
fn sketch_c5(tab: BrowserTab) {
  show_ways(tab, "Tuesday, cable 5")
  choose_way(tab, "C5")
  expect sketched(tab) == "C3 C4 C5"
}

fn wakes(tab: BrowserTab) -> Int { tab.count(css(".blueprint .wake")) }

test "a sketch has the turbines that a way forces, counts for nothing, and isn't saved" {
  tab = open_puzzle()
  sketch_c5(tab)
  expect tab.texts(css(".way[aria-pressed=true] strong")) == ["C5"]
  expect tab.name_of(hex("C3")) == "C3, sketch of a turbine" and tab.name_of(hex("C2")) == "C2"

  // C5's wake would be off the moor.
  expect wakes(tab) == 2
  expect tab.attribute(css(".blueprint .wake:first-child"), "transform")
    == "translate(0 0) rotate(60)"

  expect tab.is_visible("0 of 5 turbines marked") and tab.is_visible("Tuesday, cable C: 0 of 9")
  expect tab.is_disabled("Undo") and tab.is_disabled("Start over")
  expect tab.stored_keys(:unsent).is_empty()

  reload(tab)
  expect sketched(tab) == "" and tab.count(css(".misty")) == 19
}

test "choosing another way replaces the sketch, and choosing it again takes it away" {
  tab = open_puzzle()
  sketch_c5(tab)
  key = each("enter", "space")
  tab.press_in(css("#logbook-ways-1"), key)
  expect sketched(tab) == "D3 D4 D5"
  tab.press(key)
  expect sketched(tab) == "" and tab.count(css(".way[aria-pressed=true]")) == 0
}

test "a sketch goes when any mark changes, though its way still fits" {
  (tab, other) = (open_puzzle(), open_puzzle())
  mark(tab, "No turbine", "A1")
  sketch_c5(tab)
  match each("a note", "Undo", "another tab") {
    "a note" => mark(tab, "Maybe turbine", "A2")
    "Undo" => tab.click("Undo")
    else => mark(other, "No turbine", "A2")
  }

  expect way_titles(tab).starts_with("C5, ") and sketched(tab) == ""
}

test "a sketch goes when its list closes" {
  tab = open_puzzle()
  sketch_c5(tab)
  tab.click(
    each(
      "Hide the ways",
      "Compare with Monday",
      "Tuesday, cable 5: 0 of 2",
      "Monday, cable 5: 0 of 4",
      "Tuesday, cable C: 0 of 9",
      "Hint",
    )
  )
  expect sketched(tab) == ""
}

test "a sketched turbine has no wake if the wyvern has to be on it" {
  tab = open_puzzle()
  show_ways(tab, "Tuesday, cable C")
  choose_way(tab, "C1 C3 C4 C5")
  expect tab.name_of(hex("C1")) == "C1, sketch of a turbine with the wyvern on it"
  expect wakes(tab) == 2 and tab.count(css(".sketched .wing-note")) == 1

  choose_way(tab, "C1 C2 C3 C4")
  expect tab.name_of(hex("C4")) == "C4, sketch of a turbine that may have the wyvern"
  expect wakes(tab) == 4 and tab.count(css(".sketched .wing-note")) == 2
}

test "a sketch of two days has the turbines that either forces, in the wind of the day shown" {
  tab = open_puzzle()
  show_ways(tab, "Tuesday, cable 5")
  click_slowly(tab, "Compare with Monday")
  choose_way(tab, "C5")
  show_day(tab, "Monday")
  expect sketched(tab) == "C3 C4 C5"
  expect tab.attribute(css(".blueprint .wake:first-child"), "transform")
    == "translate(0 0) rotate(0)"
}

test "looking at ways and sketching them leaves the marks, Undo and Redo as they were" {
  tab = open_puzzle()
  mark(tab, "Turbine", "C3")
  mark(tab, "Maybe turbine", "C4 C5")
  tab.click("Undo")
  saved = tab.stored(:unsent, "sheet-croft-1")
  show_ways(tab, "Monday, cable C")
  for step in ["Show all", "Compare with Tuesday"] {
    click_slowly(tab, step)
    for title in tab.texts(css(".way strong")) {
      choose_way(tab, title)
      expect sketched(tab) == title and tab.stored(:unsent, "sheet-croft-1") == saved
    }
  }

  expect tab.name_of(hex("C3")) == "C3, turbine, makes 4, sketch of a turbine"
  tab.click("Redo")
  expect tab.name_of(hex("C5")) == "C5, maybe turbine"
}

const back = "Back to the ways"

fn open_summit_ways(width: Int, height: Int) -> BrowserTab {
  tab = open_sized("summit-14", width, height)
  show_ways(tab, "Thursday, cable 4")
  tab
}

fn is_sketch_in_view(tab: BrowserTab, names: Str, height: Int) -> Bool {
  sketched(tab) == names
    and hexes_at(names).all(at => is_in_view(tab, css(".sketched[data-hex='{at}']"), F64(height)))
}

test "in a small window a chosen way's sketch comes into view, and one tap goes back to the way" {
  set_time_limit(5m)
  (width, height) = each((375, 630), (740, 340), (1280, 480))
  tab = open_summit_ways(width, height)
  expect not tab.is_visible(back)
  for title in ["A4 B4 C4 F4", "D4 E4 F4 G4"] {
    click_slowly(tab, way(title))
    expect is_sketch_in_view(tab, title, height) and is_in_view(tab, back, F64(height))
    expect not tab.overflows_horizontally(css("html"))
    click_slowly(tab, back)
    expect is_in_view(tab, way(title), F64(height)) and sketched(tab) == title
    if tab.is_visible("Show all") { click_slowly(tab, "Show all") }
  }

  // Taking the sketch away leaves the player in the list.
  click_slowly(tab, way("D4 E4 F4 G4"))
  expect is_in_view(tab, way("D4 E4 F4 G4"), F64(height)) and not tab.is_visible(back)
  expect tab.is_disabled("Undo") and tab.stored_keys(:unsent).is_empty()
}

test "on a phone a double click on a way, or on the button that goes back, counts once" {
  set_time_limit(120s)
  tab = open_summit_ways(375, 630)
  tab.double_click(way("A4 B4 C4 F4"))
  expect is_sketch_in_view(tab, "A4 B4 C4 F4", 630) and tab.is_disabled("Undo")
  wait(1s)
  tab.double_click(back)
  expect is_in_view(tab, way("A4 B4 C4 F4"), 630.0) and sketched(tab) == "A4 B4 C4 F4"
}

test "on a phone the focus goes to a hint's sketch and back, though the key is held down" {
  set_time_limit(120s)
  tab = open_sized("croft-1", 375, 630)
  for _ in 0..2 { tab.press("h") }
  tab.focus(way("C2 C3 C4 C5"))
  key = each("enter", "space")
  for target in [back, way("C2 C3 C4 C5")] {
    tab.key_down(key)
    tab.key_repeat(key)
    tab.key_up(key)
    expect tab.is_focused(target) and is_in_view(tab, target, 630.0)
    expect sketched(tab) == "C2 C3 C4 C5"
  }
}

test "at 1280 by 800 choosing a way moves neither the page nor the focus" {
  set_time_limit(120s)
  tab = open_summit_ways(1280, 800)
  places = [way("A4 B4 C4 F4"), css(".moor")].map(part => tab.bounding_box(part))
  choose_way(tab, "A4 B4 C4 F4")
  expect [way("A4 B4 C4 F4"), css(".moor")].map(part => tab.bounding_box(part)) == places
  expect is_sketch_in_view(tab, "A4 B4 C4 F4", 800) and tab.is_focused(way("A4 B4 C4 F4"))
  expect not tab.is_visible(back)
}

// The moor stays beside the list in a window that's over 56 rems wide, and at least 34 high.
test "choosing a way goes to its sketch in just the windows that have buttons to go back" {
  set_time_limit(120s)
  (width, height, is_roomy) = each((897, 544, true), (896, 544, false), (897, 543, false))
  tab = open_summit_ways(width, height)
  choose_way(tab, "A4 B4 C4 F4")
  expect tab.is_focused(if is_roomy { way("A4 B4 C4 F4") } else { back })
  expect [back, "Back to the moor"].all(button => tab.is_visible(button) != is_roomy)
}
