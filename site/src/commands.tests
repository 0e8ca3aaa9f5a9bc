import test_tabs { css }
import ./page_helpers { hex, open_puzzle, solve }

with test_tabs

test "the keys choose a tool and a day, cross the moor and mark it" {
  tab = open_puzzle()
  tab.press("4")
  tab.press("d")
  tab.focus(css(".ground[tabindex='0']"))
  for key in ["up", "down", "right", "right", "right", "enter"] { tab.press(key) }
  expect tab.is_focused(hex("C1"))
  expect tab.texts(css("[role=tab] small")) == ["no perch yet", "wyvern on C1"]

  for key in ["left", "left", "ctrl+z"] { tab.press(key) }
  expect tab.is_focused(hex("B2")) and tab.is_visible("0 of 5 turbines marked")
}

test "a solved puzzle has no hints left" {
  tab = open_puzzle()
  solve(tab)
  tab.press("h")
  expect tab.count(css(".hint")) == 0
}
