import test_tabs { BrowserTab, css }
import ./page_helpers {
  choose_way, click_slowly, hex, is_in_view, look_at, mark, meter, open_puzzle, open_sized, reading,
  show_day, show_ways, sketched, solve, way_titles,
}

with test_tabs

const button = "Hint on this cable"
const nothing_from_a = "Nothing more follows from cable A yet."
const summit_nudge = "On Tuesday cable 6 read 9, which is 4+3+2. The wind blew along it."

fn ask(tab: BrowserTab, about: Str) {
  look_at(tab, about)
  click_slowly(tab, button)
}

fn hint(tab: BrowserTab) -> Text { tab.texts(css(".hint p")).join("|") }
fn conclusion(tab: BrowserTab) -> Text { tab.texts(css(".hint b")).join("|") }
fn read_aloud(tab: BrowserTab) -> Text { tab.texts(css(".cable-hint [role=status] p")).join("|") }
fn day_shown(tab: BrowserTab) -> Text { tab.texts(css("[aria-selected=true] b")).join("|") }

test "a cable's hint turns to the first day that settles something, and goes as any hint does" {
  set_time_limit(120s)
  tab = open_puzzle("/?moor=summit-7")
  ask(tab, "Monday, cable 6")
  expect day_shown(tab) == "Tuesday" and hint(tab) == summit_nudge
  expect tab.count(css(".way")) == 0 and tab.count(css(".hinted")) == 0

  click_slowly(tab, each("Tell me more", "Hint"))
  expect tab.count(css(".way")) == 7 and hint(tab).contains("E6 is turning in all seven ways.")
  expect tab.texts(css(".hinted")) == ["E6"]

  tab.click("Mark it for me")
  expect tab.name_of(hex("E6")) == "E6, turbine, no wyvern, makes 4"
  tab.click("Undo")
  expect tab.is_disabled("Start over") and tab.is_disabled("Undo")
}

test "turning a cable's hint down brings the closer look back, on the hint's day" {
  tab = open_puzzle("/?moor=summit-7")
  ask(tab, "Monday, cable 6")
  expect tab.count(css(".close-look")) == 0 and read_aloud(tab) == summit_nudge
  tab.click("I'll take it from here")
  expect tab.texts(css(".close-look"))
    == ["On Tuesday cable 6 read 9, which is 4+3+2. Your turbines make 0."]
  expect tab.is_visible("Show the ways") and read_aloud(tab) == "" and tab.is_disabled("Undo")
}

test "a pair with the day that's shown comes first, whatever comparison is open" {
  tab = open_puzzle("/?moor=glen-5")
  (shown, other, paired) =
    each(("Tuesday", "Monday", "Tuesday"), ("Wednesday", "Tuesday", "Monday"))
  if each(false, true) {
    show_ways(tab, "{shown}, cable E")
    click_slowly(tab, "Compare with {other}")
  }

  ask(tab, "{shown}, cable E")
  click_slowly(tab, "Tell me more")
  expect tab.is_visible("3 ways fit both {paired} and Wednesday.")
    and way_titles(tab) == "E3, E4, E5"
  expect conclusion(tab)
    == "So on {paired} the wyvern wasn't on E3, E4 or E5, "
      + "and on Wednesday the wyvern was somewhere on cable E."
}

test "a cable that has nothing to give says so, until the marks change" {
  tab = open_puzzle()
  ask(tab, "Tuesday, cable A")
  expect tab.is_visible(nothing_from_a) and tab.count(css(".cable-hint .sr-only")) == 0
  expect hint(tab) == "" and day_shown(tab) == "Tuesday"
  expect tab.is_disabled("Undo") and tab.stored_keys(:unsent).is_empty()

  show_day(tab, "Monday")
  look_at(tab, "Tuesday, cable A")
  show_day(tab, "Monday")
  expect read_aloud(tab) == nothing_from_a
  mark(tab, "Maybe wyvern", "D4")
  expect read_aloud(tab) == ""
  click_slowly(tab, button)
  expect read_aloud(tab) == nothing_from_a
}

test "the message goes for good on Undo, another tab's mark, another cable or a hint" {
  (tab, other) = (open_puzzle(), open_puzzle())
  mark(tab, "Maybe turbine", "B2")
  ask(tab, "Tuesday, cable A")
  expect read_aloud(tab) == nothing_from_a
  match each("Undo", "another tab", "another cable", "a meter", "no cable", "Hint", "its key") {
    "another tab" => mark(other, "Maybe turbine", "B3")
    "another cable" => look_at(tab, "Tuesday, cable B")
    "a meter" => tab.click(meter("B"))
    "no cable" => tab.click("Tuesday, cable A: 0 of 0")
    "its key" => tab.press("h")
    label => click_slowly(tab, label)
  }

  expect read_aloud(tab) == ""
  look_at(tab, "Tuesday, cable A")
  expect read_aloud(tab) == "" and tab.is_visible(button)
}

test "the day that's shown comes first, once it settles something" {
  tab = open_puzzle()
  mark(tab, "Wyvern", "D4")
  for day in ["Monday", "Tuesday"] {
    if day == "Tuesday" {
      show_day(tab, "Tuesday")
      mark(tab, "Wyvern", "D3")
    }

    ask(tab, "Tuesday, cable A")
    expect hint(tab)
      == "On {day} cable A read 0, so nothing on it was turning. The wyvern was elsewhere."
    click_slowly(tab, "Tell me more")
    expect conclusion(tab) == "So there's no turbine on A1, A2 or A3."
  }

  click_slowly(tab, "Mark it for me")
  click_slowly(tab, button)
  expect tab.is_visible(nothing_from_a) and tab.name_of(hex("A2")) == "A2, no turbine"
}

test "Hint takes its own step on any cable, and a double click replaces that with only a nudge" {
  set_time_limit(120s)
  tab = open_puzzle("/?moor=summit-7")
  look_at(tab, "Monday, cable 6")
  click_slowly(tab, "Hint")
  expect hint(tab).starts_with("On Wednesday cable 2 read")
    and hint(tab).contains("Thursday cable 2")
  if each(false, true) {
    tab.press("h")
    choose_way(tab, "A2 B2")
  }

  look_at(tab, "Tuesday, cable 6")
  tab.double_click(button)
  expect hint(tab) == summit_nudge and sketched(tab) == ""
  expect tab.count(css(".way")) == 0 and tab.count(css(".hinted")) == 0
  for _ in 0..2 { tab.press("h") }
  expect tab.name_of(hex("E6")).starts_with("E6, turbine")
}

test "a message replaces an open hint, and Hint then starts afresh" {
  tab = open_puzzle()
  for _ in 0..2 { tab.press("h") }
  ask(tab, "Monday, cable A")
  expect tab.is_visible(nothing_from_a) and tab.count(css("#advice")) == 0
  tab.press("h")
  expect tab.is_visible("Tell me more") and tab.is_disabled("Undo")
}

test "the button is disabled on a solved moor" {
  tab = open_puzzle()
  solve(tab)
  look_at(tab, each("Monday, cable A", "Tuesday, cable 5"))
  expect tab.is_disabled(button)
}

test "a wrong mark is pointed out, and the closer look stays open" {
  tab = open_puzzle()
  mark(tab, "No turbine", "C3")
  ask(tab, "Tuesday, cable {each("A", "C")}")
  expect hint(tab) == "One of your marks is wrong." and tab.count(css(".close-look")) == 1
  click_slowly(tab, "Tell me more")
  expect conclusion(tab) == "C3 isn't empty."
}

test "days that only settle something together are named, and nothing is marked" {
  tab = open_puzzle()
  ask(tab, "Monday, cable 3")
  expect read_aloud(tab)
    == "More follows from cable 3 on Monday and Tuesday, but it's too subtle for a hint."
  expect hint(tab) == "" and tab.is_disabled("Undo")
}

test "the button keeps the focus through a hint, and its status is there before each reply" {
  tab = open_puzzle("/?moor=summit-7")
  tab.press_in(reading("Monday, cable 6"), "enter")
  expect tab.texts(css(".cable-hint [role=status]")) == [""]
  key = each("enter", "space")
  tab.press_in(button, key)
  expect tab.is_focused(button) and read_aloud(tab) == summit_nudge
  expect tab.count(css(".cable-hint .sr-only")) == 1

  // Asking again never moves the hint on.
  tab.press(key)
  expect hint(tab) == summit_nudge
  for _ in 0..2 { tab.press("h") }
  expect tab.name_of(hex("E6")).starts_with("E6, turbine")
  expect tab.is_focused(button) and read_aloud(tab) == ""
}

test "each reply comes into view on a phone, even in place of another nudge" {
  set_time_limit(120s)
  (width, height) = each((375, 630), (740, 340))
  tab = open_sized("croft-1", width, height)
  mark(tab, "Wyvern", "D4")
  for cable in ["C", "A"] {
    ask(tab, "Tuesday, cable {cable}")
    expect hint(tab).contains("cable {cable} read") and is_in_view(tab, css(".hint"), F64(height))
  }

  click_slowly(tab, "Tell me more")
  click_slowly(tab, "Mark it for me")
  ask(tab, "Tuesday, cable A")
  expect is_in_view(tab, css(".cable-hint p"), F64(height))
}

test "the help mentions it" {
  tab = open_puzzle()
  tab.click("How to play")
  expect tab.has_text(css("dialog"), "“Hint on this cable”")
}
