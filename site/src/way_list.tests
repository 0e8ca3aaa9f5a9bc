import test_tabs { BrowserTab, css, wait }
import ./page_helpers {
  click_slowly, is_in_view, mark, open_puzzle, open_sized, seven_ways, show_day, show_ways,
  way_texts, way_titles,
}

with test_tabs

fn tally(tab: BrowserTab) -> Text { tab.texts(css(".tally")).join("|") }

test "a reading's ways show once they're asked for, each with a picture and the wyvern's place" {
  tab = open_puzzle()
  tab.click("Tuesday, cable C: 0 of 9")
  expect tab.is_visible("On Tuesday cable C read 9, which is 4+3+2. Your turbines make 0.")
  expect tab.count(css(".way")) == 0 and tally(tab) == ""

  click_slowly(tab, "Show the ways")
  expect tally(tab) == "7 ways fit." and way_texts(tab) == seven_ways
  expect tab.texts(css("#logbook-ways-5 svg text")) == ["C1", "C2", "C3", "C4", "C5"]
  expect tab.texts(css("#logbook-ways-5 .built text")) == ["C1", "C3", "C4", "C5"]
  expect tab.name_of(css("#logbook-ways-5")) == seven_ways[5]
  expect not tab.is_visible("Show all")

  tab.click("Hide the ways")
  expect tab.count(css(".way")) == 0
}

test "the list follows the firm marks, and says when one must be wrong" {
  tab = open_puzzle()
  show_ways(tab, "Tuesday, cable C")
  mark(tab, "Maybe turbine", "C1")
  expect way_texts(tab) == seven_ways
  mark(tab, "No turbine", "C1 C2")
  expect tally(tab) == "1 way fits." and way_titles(tab) == "C3 C4 C5"
  mark(tab, "No turbine", "C3")
  expect tally(tab) == "No way fits, so one of your marks must be wrong." and way_titles(tab) == ""
  tab.click("Undo")
  expect way_titles(tab) == "C3 C4 C5"
}

test "the list follows the marks that another tab makes" {
  (first, second) = (open_puzzle(), open_puzzle())
  show_ways(first, "Tuesday, cable C")
  mark(second, "No turbine", "C1")
  expect way_titles(first) == "C2 C3 C4, C3 C4 C5, C2 C3 C4 C5"
}

test "eight ways show at first, and a comparison keeps those that fit both days" {
  tab = open_puzzle()
  show_ways(tab, "Monday, cable C")
  expect tally(tab) == "16 ways fit."
  expect way_titles(tab)
    == "C1 C2 C3, C1 C2 C4, C1 C2 C5, C1 C3 C4, C1 C3 C5, C1 C4 C5, C2 C3 C4, C2 C3 C5"

  tab.click("Show all")
  expect way_texts(tab).size == 16 and not tab.is_visible("Show all")
  expect way_texts(tab)[15] == "C1 C2 C3 C4 C5. Monday: wyvern on C1, C2, C3, C4 or C5."

  click_slowly(tab, "Compare with Tuesday")
  expect tally(tab) == "7 ways fit both Monday and Tuesday."
  expect way_titles(tab) == seven_ways.map(text => text.cut('.').0).join(", ")
  click_slowly(tab, "Compare with Tuesday")
  expect tally(tab) == "16 ways fit." and way_texts(tab).size == 8
  expect tab.name_of(css("#logbook-ways")) == "16 ways fit."
}

test "a way says which turbines it needs upwind" {
  tab = open_puzzle()
  show_ways(tab, "Tuesday, cable 5")
  expect tally(tab) == "6 ways fit."
  expect way_texts(tab) == [
    "C5. Tuesday: wyvern off the cable; needs turning turbines on C3 and C4.",
    "D5. Tuesday: wyvern off the cable; needs turning turbines on D3 and D4.",
    "E5. Tuesday: wyvern off the cable; needs turning turbines on E3 and E4.",
    "C5 D5. Tuesday: wyvern on C5 or D5.",
    "C5 E5. Tuesday: wyvern on C5 or E5.",
    "D5 E5. Tuesday: wyvern on D5 or E5.",
  ]
}

test "a cable that read 0 on both days has no turbines, or one under the wyvern" {
  tab = open_puzzle()
  show_ways(tab, "Monday, cable A")
  click_slowly(tab, "Compare with Tuesday")
  expect way_texts(tab) == [
    "No turbines. Monday: wyvern off the cable. Tuesday: wyvern off the cable.",
    "A1. Monday: wyvern on A1. Tuesday: wyvern on A1.",
    "A2. Monday: wyvern on A2. Tuesday: wyvern on A2.",
    "A3. Monday: wyvern on A3. Tuesday: wyvern on A3.",
  ]
}

test "a comparison is with one other day, and lasts while the player turns between the two" {
  tab = open_puzzle("/?moor=glen-5")
  show_ways(tab, "Tuesday, cable C")
  click_slowly(tab, "Compare with Monday")
  click_slowly(tab, "Compare with Wednesday")
  expect tally(tab).ends_with("both Tuesday and Wednesday.")
  show_day(tab, "Wednesday")
  expect tally(tab).ends_with("both Tuesday and Wednesday.")
  expect tab.texts(css(".compare [aria-pressed=true]")) == ["Tue"]
}

test "another reading shows no ways until they're asked for, and nor does the first again" {
  tab = open_puzzle()
  show_ways(tab, "Tuesday, cable C")
  tab.click(each("Monday, cable C: 0 of 12", "Tuesday, cable D: 0 of 4"))
  expect tab.is_visible("Show the ways") and tab.count(css(".ways")) == 0
  tab.click("Tuesday, cable C: 0 of 9")
  expect tab.is_visible("Show the ways") and tab.count(css(".ways")) == 0
}

test "the keyboard reaches every way, and goes on from the ninth after Show all" {
  tab = open_puzzle()
  tab.press_in("Monday, cable C: 0 of 12", "enter")
  tab.press_in("Show the ways", "enter")
  tab.press("tab")
  expect tab.is_focused("Compare with Tuesday")
  for at in 0..8 {
    tab.press("tab")
    expect tab.is_focused(css("#logbook-ways-{at}"))
  }

  tab.press("tab")
  tab.press("enter")
  expect tab.is_focused(css("#logbook-ways-8"))
}

test "the list takes the focus when the marks take away the way that had it" {
  tab = open_puzzle()
  mark(tab, "No turbine", "C1")
  tab.click("Undo")
  show_ways(tab, "Tuesday, cable C")
  tab.press_in(css("#logbook-ways-0"), "control+shift+z")
  expect tally(tab) == "3 ways fit." and tab.is_focused(css("#logbook-ways"))
}

test "at 1280 by 800 the moor stays in view beside each of 64 ways" {
  set_time_limit(120s)
  tab = open_sized("summit-14", 1280, 800)
  show_ways(tab, "Thursday, cable 4")
  expect tally(tab) == "64 ways fit." and is_in_view(tab, css("#logbook-ways"), 800.0)
  tab.click("Show all")
  for at in [0, 8, 30, 63] {
    tab.focus(css("#logbook-ways-{at}"))
    expect is_in_view(tab, css("#logbook-ways-{at}"), 800.0)
    expect is_in_view(tab, css(".moor"), 800.0)
  }
}

test "at 375 by 630 the longest cable's ways don't scroll sideways" {
  set_time_limit(120s)
  tab = open_sized("summit-14", 375, 630)
  show_ways(tab, "Thursday, cable 4")
  click_slowly(tab, "Compare with Wednesday")
  tab.click("Show all")
  for part in ["html", "#asked-ways", "#logbook-ways-9"] {
    expect not tab.overflows_horizontally(css(part))
  }
}

test "a double click opens the list, compares it or closes it, and does nothing else" {
  set_time_limit(120s)
  tab = open_sized("croft-1", 375, 630)
  tab.click("Monday, cable C: 0 of 12")
  tab.double_click("Show the ways")
  expect tally(tab) == "16 ways fit."
  wait(1s)
  tab.double_click("Compare with Tuesday")
  expect tally(tab) == "7 ways fit both Monday and Tuesday."
  wait(1s)
  tab.double_click("Hide the ways")
  expect tab.is_visible("Show the ways") and tab.is_disabled("Undo")
}
