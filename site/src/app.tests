import test_tabs { css, open_tab }
import ./page_helpers { choose, hex, mark, open_puzzle, open_sized, show_day, solve, wait_for_moor }

with test_tabs

test "the example in README.md plays as it says" {
  tab = open_puzzle("/?moor=croft-1")
  mark(tab, "Turbine", "C3 C4 C5 D3 D4")
  mark(tab, "Wyvern", "D4")
  show_day(tab, "Tuesday")
  tab.click(hex("D3"))
  expect tab.is_visible("The mist has lifted!") and tab.is_visible("north-east wind")
  expect tab.texts(css(".marks .output")) == ["4", "3", "2", "0", "4"]
  expect tab.is_visible("Tuesday, cable C: 9 of 9") and tab.is_visible("Tuesday, cable D: 4 of 4")
}

test "each moor keeps its own marks, and Back returns to the last one" {
  tab = open_puzzle("/")
  mark(tab, "Turbine", "C3")
  choose(tab, "Fell 1")
  expect tab.address() == "/?moor=fell-1" and tab.count(css("dialog")) == 0
  expect tab.count(css(".ground")) == 37 and tab.count(css("[role=tab]")) == 3
  expect tab.is_visible("0 of 11 turbines marked") and tab.is_disabled("Undo")

  tab.back()
  wait_for_moor()
  expect tab.is_visible("1 of 5 turbines marked")
}

test "the page opens on the last moor, unless a link names one that exists" {
  _ = open_puzzle("/?moor=glen-5")
  expect open_puzzle(each("/", "/?moor=bog-99")).texts(css(".chooser")) == ["Glen 5"]
}

test "an address that's nearly a moor's gives way to the last moor's" {
  _ = open_puzzle("/?moor=glen-5")
  tab = open_puzzle("/?moor={each("Croft-1", "croft-01", "croft-25", "")}")
  expect tab.address() == "/?moor=glen-5"
}

test "a solved moor is ticked off, and leads to the next" {
  tab = open_puzzle()
  solve(tab)
  tab.click("On to Croft 2")
  wait_for_moor()
  expect tab.is_visible("0 of 5 turbines marked")
  tab.click(css(".chooser"))
  expect tab.name_of(css("a.solved")) == "Croft 1, solved"
}

test "a newcomer is told the rules, and the help's pictures follow them" {
  tab = open_puzzle()
  expect tab.is_visible("Find 5 turbines, and each day's perch")
  tab.click("How to play")
  expect tab.texts(css("figure .output")).join(" ") == "4 3 2 2 4 0 3 3"
  tab.press("escape")
  expect tab.count(css("dialog")) == 0
}

test "once a moor is solved, only Croft 1 still tells the rules" {
  primer = "Find 5 turbines, and each day's perch"
  tab = open_puzzle("/?moor=croft-2")
  expect tab.is_visible(primer)
  choose(tab, "Croft 1")
  solve(tab)
  expect tab.is_visible("The mist has lifted!") and tab.is_visible(primer)
  choose(tab, "Croft 2")
  expect tab.is_visible("0 of 5 turbines marked") and not tab.is_visible(primer)
}

test "the player is told how many turbines each level has" {
  tab = open_puzzle("/?moor=glen-1")
  expect tab.is_visible("Find 7 turbines, and each day's perch")
  tab.click(css(".chooser"))
  expect tab.texts(css(".shelf h3")) == [
    "Croft 19 hexes, 5 turbines, 2 days",
    "Glen 19 hexes, 7 turbines, 3 days",
    "Fell 37 hexes, 11 turbines, 3 days",
    "Summit 37 hexes, 14 turbines, 4 days",
  ]
}

test "the help can be opened while a moor is being set, and stays open" {
  tab = open_tab("/")
  expect tab.is_visible("Reading the meters…")
  tab.click("How to play")
  wait_for_moor()
  expect tab.count(css("dialog")) == 1 and tab.count(css(".ground")) == 19
  tab.press("escape")
  tab.press("d")
  expect tab.is_visible("north-east wind")
}

test "the focus goes back to the list's button after a moor is chosen" {
  tab = open_puzzle()
  choose(tab, "Croft 2")
  expect tab.is_focused("Croft 2")
}

test "the masthead keeps the focus, however a moor comes to be loaded" {
  tab = open_tab("/")
  button = each(css(".chooser"), "How to play")
  match each("on opening", "on going back", "behind a dialog") {
    "on opening" => tab.focus(button)
    "on going back" => {
      choose(tab, "Croft 2")
      tab.focus(button)
      tab.back()
    }
    else => {
      tab.click(button)
      wait_for_moor()
      tab.press("escape")
    }
  }

  wait_for_moor()
  expect tab.count(css(".ground")) == 19 and tab.is_focused(button)
}

test "the largest moor fits a phone" {
  set_time_limit(120s)
  tab = open_sized("summit-1", 360, 740)
  expect tab.count(css("[role=tab]")) == 4 and not tab.overflows_horizontally(css("html"))
}

test "random play never breaks the page" {
  set_time_limit(120s)
  open_puzzle().run_random_steps(150)
}
