import test_tabs { css, wait }
import ./page_helpers { hex, mark, open_puzzle, show_day, solve, solve_by_hints }

with test_tabs

test "the puzzle is solved by the last perch, and not before" {
  tab = open_puzzle()
  mark(tab, "Turbine", "C3 C4 C5 D3")
  mark(tab, "Maybe turbine", "A1")
  mark(tab, "Wyvern", "D4")
  show_day(tab, "Tuesday")
  mark(tab, "Wyvern", "D4")
  expect not tab.is_visible("The mist has lifted!")

  mark(tab, "Wyvern", "D3")
  expect tab.is_visible("The mist has lifted!")
  expect tab.is_visible(
    "All 5 turbines are found. The wyvern sat on D4 on Monday and D3 on Tuesday."
  )
  expect tab.count(css(".misty, .pencil")) == 0 and tab.count(css(".readings .met")) == 20
}

test "a stray click doesn't spoil a solved puzzle, but it can be played again" {
  tab = open_puzzle()
  solve(tab)
  tab.click(hex("C3"))
  tab.click("Play it again")
  expect tab.is_visible("0 of 5 turbines marked")
}

test "the wyvern then flies its round, until the player chooses a day" {
  tab = open_puzzle()
  solve(tab)
  wait(2100ms)
  expect tab.is_visible("north wind")
  tab.click("Monday, cable C: 12 of 12")
  wait(2100ms)
  expect tab.is_visible("north wind")
}

fn offered_after(slug: Str) -> List<Text> {
  tab = open_puzzle("/?moor={slug}")
  solve_by_hints(tab)
  tab.texts(css(".finish a, .finish button"))
}

test "a level's last moor leads on to the next level, and the last of all leads nowhere" {
  set_time_limit(5m)
  expect offered_after("croft-24") == ["On to Glen 1", "Play it again"]
  expect offered_after("summit-24") == ["Play it again"]
}

test "solving puts away the closer look and the notes, and Undo takes back all but the tick" {
  tab = open_puzzle()
  mark(tab, "Maybe turbine", "A1")
  tab.click("Monday, cable C: 0 of 12")
  solve(tab)
  expect tab.is_visible("The mist has lifted!") and tab.count(css(".close-look")) == 0
  expect tab.name_of(hex("A1")) == "A1, no turbine"

  tab.click("Monday, cable C: 12 of 12")
  expect tab.is_disabled("Mark the rest empty") and tab.is_disabled("Pencil the wyvern along it")
  expect tab.is_enabled("Show the ways")

  tab.press("ctrl+z")
  expect tab.count(css(".tools button")) == 6 and tab.is_visible("4 of 5 turbines marked")
  expect tab.name_of(hex("A1")) == "A1, maybe turbine"
  expect tab.texts(css("[role=tab] small")) == ["wyvern on D4", "no perch yet"]
  tab.click(css(".chooser"))
  expect tab.name_of(css("a.solved")) == "Croft 1, solved"
}
