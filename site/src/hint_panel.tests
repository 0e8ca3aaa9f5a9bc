import test_tabs { BrowserTab, css }
import ./page_helpers {
  choose_way, click_slowly, hex, is_in_view, look_at, mark, open_puzzle, open_sized, seven_ways,
  show_day, show_ways, sketched, way_texts,
}

with test_tabs

test "a hint nudges, then tells, and then marks" {
  tab = open_puzzle()
  click_slowly(tab, "Hint")
  expect tab.texts(css(".hint p"))
    == ["On Tuesday cable C read 9, which is 4+3+2. The wind blew along it."]
  expect tab.texts(css(".meter.chosen .reading")) == ["9"]
  expect tab.count(css(".hint b")) == 0 and tab.count(css(".hinted")) == 0
  expect tab.count(css(".way")) == 0

  click_slowly(tab, "Tell me more")
  expect tab.has_text(css(".hint p"), "along it. C3 is turning in all seven ways. So there's")
  expect tab.has_text(css(".hint b"), "there's a turbine on C3")
  expect tab.texts(css(".hinted")) == ["C3"]
  expect tab.is_visible("7 ways fit.") and way_texts(tab) == seven_ways

  tab.click("Mark it for me")
  expect tab.name_of(hex("C3")) == "C3, turbine, no wyvern, makes 4"
  expect tab.count(css(".hint")) == 0
}

test "a hint about a hex upwind says which turbine needs its shelter" {
  set_time_limit(120s)
  tab = open_puzzle("/?moor=glen-5")
  for _ in 0..10 * 3 + 2 { tab.press("h") }
  expect tab.is_visible("south-east wind")
  expect tab.texts(css(".hint p")) == [
    "On Wednesday cable C read 6, which is 3+3. The wyvern was elsewhere. "
      + "C3 and C4 are turning in the only way. "
      + "In it, C2 is empty; and C4 needs shelter from a turbine on D4. "
      + "So there are turbines on C3, C4 and D4, and there's no turbine on C2.",
  ]
  expect way_texts(tab) == ["C3 C4. Wednesday: needs a turning turbine on D4."]
  tab.press("h")
  expect ["C2", "C3", "C4", "D4"].map(
    name => Text(tab.name_of(hex(name)).split_text(", ").list()[1])
  ) == ["no turbine", "turbine", "turbine", "turbine"]
}

test "a way that each day needs different things of is listed, and sketched as the day shown needs" {
  set_time_limit(120s)
  tab = open_puzzle("/?moor=fell-8")
  for _ in 0..10 * 3 + 2 { tab.press("h") }
  expect way_texts(tab)[2]
    == "D4 D5. Monday: needs turning turbines on B2, B3 and C4. "
      + "Tuesday: no turbine on B4, B5, C4 or C5. "
      + "The days disagree about C4, so this can't be the real way."

  choose_way(tab, "D4 D5")
  expect sketched(tab) == "B2 B3 C4 D4 D5"
  show_day(tab, "Tuesday")
  expect sketched(tab) == "B2 B3 D4 D5"
}

test "a hint and its ways go when another tab makes a mark that they don't fit" {
  (tab, other) = (open_puzzle(), open_puzzle())
  for _ in 0..2 { tab.press("h") }
  choose_way(tab, "C1 C2 C3")
  mark(other, "No turbine", "C3")
  expect tab.count(css("#advice")) == 0 and sketched(tab) == ""
  expect tab.name_of(hex("C3")) == "C3, no turbine"
}

// Earlier versions of the page kept the marks in :local, and one may still be open.
test "a hint goes when an earlier version of the page changes the marks that are shown" {
  tab = open_puzzle()
  tab.press("h")
  expect tab.count(css(".hint")) == 1
  tab.store(:local, "sheet-croft-1", `{"marks":[[{"piece":"turbine","hex":0},"here"]]}`)
  expect tab.is_visible("1 of 5 turbines marked") and tab.count(css(".hint")) == 0
}

test "a hint about two days shows the ways that fit both, eight at first" {
  tab = open_puzzle("/?moor=summit-7")
  for _ in 0..2 { tab.press("h") }
  expect tab.is_visible("10 ways fit both Wednesday and Thursday.") and way_texts(tab).size == 8
  tab.click("Show all")
  expect way_texts(tab)
    == ["AB", "AC", "AD", "AE", "BC", "BD", "BE", "CD", "CE", "DE"].map(pair => {
      (one, other) = ("{pair[..1]}2", "{pair[1..]}2")
      "{one} {other}. Wednesday: wyvern on {one} or {other}. Thursday: wyvern off the cable."
    })
}

test "a hint's way can be sketched without moving the hint on, and the sketch goes with the hint" {
  tab = open_puzzle()
  for _ in 0..2 { tab.press("h") }
  choose_way(tab, "C1 C2 C3 C5")
  expect sketched(tab) == "C1 C2 C3 C5" and tab.is_disabled("Undo")
  tab.click(each("Mark it for me", "I'll take it from here"))
  expect sketched(tab) == "" and tab.count(css(".way")) == 0
}

test "with the hint's list and the logbook's both open, a sketch belongs to one of them" {
  tab = open_puzzle()
  for _ in 0..2 { tab.press("h") }
  show_ways(tab, "Monday, cable C")
  tab.click(css("#logbook-ways-0"))
  tab.click(css("#hint-ways-0"))
  expect sketched(tab) == "C1 C2 C3" and tab.count(css(".way[aria-pressed=true]")) == 1
  tab.click("Hide the ways")
  expect sketched(tab) == "C1 C2 C3"
}

test "at 1280 by 800 a hint, its ways and the moor are in view together" {
  set_time_limit(120s)
  tab = open_sized("croft-1", 1280, 800)
  for _ in 0..2 { tab.press("h") }
  expect ["#advice", ".moor"].all(part => is_in_view(tab, css(part), 800.0))
}

test "at 375 by 630 a hint's ways don't scroll sideways" {
  set_time_limit(120s)
  tab = open_sized("summit-7", 375, 630)
  for _ in 0..2 { tab.press("h") }
  expect is_hint_in_view(tab, 630) and not tab.overflows_horizontally(css("html"))
}

test "a wyvern that's somewhere on a cable has that cable outlined, and no other hex" {
  tab = open_puzzle("/?moor=summit-7")
  for _ in 0..2 { tab.press("h") }
  expect tab.has_text(css(".hint b"), "on Wednesday the wyvern was somewhere on cable 2")
  expect tab.name_of(css(".board")) == "The moor on Wednesday"
  expect tab.texts(css(".hinted")) == ["A2", "B2", "C2", "D2", "E2"]

  // The hint says nothing of Monday.
  show_day(tab, "Monday")
  expect tab.count(css(".hinted")) == 0
}

test "a hint finds a wrong mark on another day, and leaves pencil notes alone" {
  tab = open_puzzle()
  mark(tab, "Maybe turbine", "A1")
  mark(tab, "Wyvern", "C3")
  show_day(tab, "Tuesday")
  click_slowly(tab, "Hint")
  expect tab.is_visible("One of your marks is wrong.") and tab.is_visible("north-east wind")
  click_slowly(tab, "Tell me more")
  expect tab.is_visible("The wyvern wasn't on C3 on Monday.") and tab.is_visible("north wind")
  tab.click("Rub it out")
  expect tab.name_of(hex("C3")) == "C3, turbine, makes 4"
}

const empty_hexes = "A1 A2 A3 B1 B2 B3 B4 C1 C2 D2 D5 E3 E4 E5"

test "a hint that counts the turbines lets go of the chosen cable, and lists no ways" {
  tab = open_puzzle()
  mark(tab, "Turbine", "C3 C4 C5 D3 D4")
  tab.click("Monday, cable C: 12 of 12")
  expect tab.count(css(".meter.chosen")) == 1
  click_slowly(tab, "Hint")
  expect tab.texts(css(".hint p")) == ["You've found all 5 turbines."]
  expect tab.count(css(".meter.chosen")) == 0

  click_slowly(tab, "Tell me more")
  expect tab.texts(css(".hint p")) == [
    "You've found all 5 turbines. "
      + "So there's no turbine on A1, A2, A3, B1, B2, B3, B4, C1, C2, D2, D5, E3, E4 or E5.",
  ]
  expect tab.texts(css(".hinted")).join(" ") == empty_hexes and tab.count(css(".ways")) == 0
}

test "a hint about a day's last perch turns to that day, and outlines only the perch" {
  tab = open_puzzle()
  mark(tab, "Turbine", "C3 C4 C5 D3 D4")
  mark(tab, "No turbine", empty_hexes)
  mark(tab, "No wyvern", "C3 C4 C5 D3")
  show_day(tab, "Tuesday")
  click_slowly(tab, "Hint")
  nudge = "Your marks leave the wyvern just one place on Monday."
  expect tab.name_of(css(".board")) == "The moor on Monday" and tab.texts(css(".hint p")) == [nudge]

  click_slowly(tab, "Tell me more")
  expect tab.texts(css(".hint p")) == ["{nudge} So on Monday the wyvern was on D4."]
  expect tab.texts(css(".hinted")) == ["D4"]
}

test "a hint and its sketch outlast a move that marks nothing, and Redo doesn't bring them back" {
  tab = open_puzzle()
  tab.click("Monday, cable A: 0 of 0")
  tab.click("Mark the rest empty")
  for _ in 0..2 { tab.press("h") }
  choose_way(tab, "C3 C4 C5")
  tab.click("Monday, cable A: 0 of 0")
  for button in ["Mark the rest empty", "Pencil the wyvern along it"] {
    tab.click(button)
    expect tab.count(css(".hint b")) == 1 and sketched(tab) == "C3 C4 C5"
  }

  tab.click("Undo")
  expect tab.count(css(".hint")) == 0 and sketched(tab) == "" and tab.is_disabled("Undo")
  tab.click("Redo")
  expect tab.name_of(hex("A1")) == "A1, no turbine"
  expect tab.count(css(".hint")) == 0 and sketched(tab) == ""
}

test "a hint goes away when the marks that it was for change" {
  tab = open_puzzle()
  click_slowly(tab, "Hint")
  mark(tab, "Turbine", "A1")
  expect tab.count(css(".hint")) == 0
}

test "a hint's conclusion is shown on its own cable, after the player has looked at another" {
  tab = open_puzzle()
  click_slowly(tab, "Hint")
  tab.click("Monday, cable 3: 0 of 8")
  click_slowly(tab, "Tell me more")
  expect tab.has_text(css(".hint"), "On Tuesday cable C read 9")
  expect tab.texts(css(".meter.chosen .tag")) == ["C"]
}

test "the player can look into a reading while they hunt for a wrong mark" {
  tab = open_puzzle()
  mark(tab, "Turbine", "A1")
  click_slowly(tab, "Hint")
  tab.click("Monday, cable A: 4 of 0")
  expect tab.texts(css(".close-look"))
    == ["On Monday cable A read 0, so nothing on it was turning. Your turbines make 4."]
}

// How many times the page spells out the reading that's chosen on the moor.
fn times_spelled_out(tab: BrowserTab, within: Str) -> Int {
  (cable, day) = (tab.texts(css(".meter.chosen .tag")), tab.texts(css("[aria-selected=true] b")))
  tab.count(css(within), showing: "On {day[0]} cable {cable[0]} read")
}

// Croft 1's first hint is about one reading, and Croft 2's about two.
test "with any hint open, any reading can be looked into, and the conclusion returns to its own" {
  set_time_limit(120s)
  tab = open_puzzle("/?moor=croft-{each(1, 2)}")
  is_about_a_mistake = each(false, true)
  if is_about_a_mistake { mark(tab, "No turbine", "C3 C4 D2 D3 D4 D5") }
  for day in ["Monday", "Tuesday"] {
    for cable in "A B C D E 1 2 3 4 5".words() {
      click_slowly(tab, "Hint")
      look_at(tab, "{day}, cable {cable}")
      expect times_spelled_out(tab, ".hint, .close-look") == 1

      click_slowly(tab, "Tell me more")
      if not is_about_a_mistake { expect times_spelled_out(tab, ".hint") == 1 }
      tab.click("I'll take it from here")
    }
  }
}

test "the hints alone solve a moor of four days, and show the reading that they speak of" {
  set_time_limit(5m)
  tab = open_puzzle("/?moor=summit-1")
  for _ in 0..100 {
    if tab.is_visible("The mist has lifted!") { break }
    tab.press("h")
    nudge = tab.texts(css(".hint p"))[0]
    if nudge.starts_with("On ") {
      (cable, day) =
        (tab.texts(css(".meter.chosen .tag")), tab.texts(css("[aria-selected=true] b")))
      reading = tab.texts(css(".meter.chosen .reading"))
      expect nudge.contains("On {day[0]} cable {cable[0]} read {reading[0]},")
    }

    tab.press("h")
    expect tab.count(css(".hinted")) > 0
    tab.press("h")
    expect tab.count(css(".hint")) == 0
  }

  expect tab.has_text(
    css(".finish"),
    "B2 on Monday, A3 on Tuesday, D4 on Wednesday and C2 on Thursday",
  )
}

fn is_hint_in_view(tab: BrowserTab, window_height: Int) -> Bool {
  is_in_view(tab, css(".hint"), F64(window_height))
}

test "a nudge can be seen on a phone" {
  set_time_limit(120s)
  tab = open_sized("croft-1", 375, 630)
  tab.click("Hint")
  expect is_hint_in_view(tab, 630)
}

test "all of a hint comes into view at each stage, in a window of any shape" {
  set_time_limit(120s)
  (width, height) = each((320, 500), (740, 340), (1280, 480))
  tab = open_sized("croft-1", width, height)
  for _ in 0..2 {
    for _ in ["nudge", "conclusion"] {
      tab.focus("How to play")
      tab.press("h")
      expect is_hint_in_view(tab, height)
    }

    // The second round is about a wrong mark.
    mark(tab, "Turbine", "A1")
  }
}
