import test_tabs { css, wait }
import ./page_helpers { hex, mark, open_puzzle, show_day, solve }

with test_tabs

test "the puzzle is solved by the last perch, and not before" {
  tab = open_puzzle()
  mark(tab, "Turbine", "C3 C4 C5 D3")
  mark(tab, "Maybe turbine", "A1")
  mark(tab, "Wyvern", "D4")
  show_day(tab, "Tuesday")
  mark(tab, "Wyvern", "D4")
  expect not tab.is_visible("The mist has lifted!")

  mark(tab, "Wyvern", "D3")
  expect tab.is_visible("The mist has lifted!")
  expect tab.is_visible(
    "All 5 turbines are found. The wyvern sat on D4 on Monday and D3 on Tuesday."
  )
  expect tab.count(css(".misty, .pencil")) == 0 and tab.count(css(".readings .met")) == 20
}

test "a stray click doesn't spoil a solved puzzle, but it can be played again" {
  tab = open_puzzle()
  solve(tab)
  tab.click(hex("C3"))
  tab.click("Play it again")
  expect tab.is_visible("0 of 5 turbines marked")
}

test "the wyvern then flies its round, until the player chooses a day" {
  tab = open_puzzle()
  solve(tab)
  wait(2100ms)
  expect tab.is_visible("north wind")
  tab.click("Monday, cable C: 12 of 12")
  wait(2100ms)
  expect tab.is_visible("north wind")
}
