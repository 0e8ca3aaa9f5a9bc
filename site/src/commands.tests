import test_tabs { BrowserTab, css, open_tab }
import ./page_helpers { choose, hex, mark, open_puzzle, solve, wait_for_moor }

with test_tabs

test "the keys choose a tool and a day, cross the moor and mark it" {
  tab = open_puzzle()
  tab.press("4")
  tab.press("d")
  tab.focus(css(".ground[tabindex='0']"))
  for key in ["up", "down", "right", "right", "right", "enter"] { tab.press(key) }
  expect tab.is_focused(hex("C1"))
  expect tab.texts(css("[role=tab] small")) == ["no perch yet", "wyvern on C1"]

  for key in ["left", "left", "ctrl+z"] { tab.press(key) }
  expect tab.is_focused(hex("B2")) and tab.is_visible("0 of 5 turbines marked")
}

test "a solved puzzle has no hints left" {
  tab = open_puzzle()
  solve(tab)
  tab.press("h")
  expect tab.count(css(".hint")) == 0
}

// Tries 4, d and h, on a moor that has no marks and shows Monday.
fn expect_keys_to_work(tab: BrowserTab) {
  tab.press("4")
  tab.press("d")
  expect tab.texts(css(".tools [aria-pressed=true]")) == ["Wyvern"]
  expect tab.name_of(css(".board")) == "The moor on Tuesday"
  tab.press("h")
  expect tab.count(css(".hint")) == 1
}

test "the keys work after a dialog is closed, and not while it's open" {
  tab = open_puzzle()
  opener = each("How to play", "Croft 1")
  tab.click(opener)
  for key in ["4", "d", "h"] { tab.press(key) }
  if each(true, false) { tab.press("escape") } else { tab.click("Close") }
  expect tab.is_focused(opener) and tab.count(css(".hint")) == 0
  expect tab.texts(css(".tools [aria-pressed=true]")) == ["Turbine"]
  expect_keys_to_work(tab)
}

test "the keys work on a moor that's chosen from the list" {
  tab = open_puzzle()
  choose(tab, each("Croft 2", "Croft 1"))
  expect_keys_to_work(tab)
}

test "the keys work on the moor that follows a solved one" {
  tab = open_puzzle()
  solve(tab)
  tab.click("On to Croft 2")
  wait_for_moor()
  expect_keys_to_work(tab)
}

test "a key that's pressed while a moor is being set does nothing" {
  tab = open_tab("/")
  tab.press("h")
  wait_for_moor()
  expect tab.count(css(".hint")) == 0
  expect_keys_to_work(tab)
}

test "the keys work wherever the focus is" {
  tab = open_puzzle()
  tab.focus(
    each(
      "How to play",
      "Hint",
      "Monday, cable C: 0 of 12",
      hex("C3"),
      css("[role=tab][aria-selected=true]"),
    )
  )
  expect_keys_to_work(tab)
}

test "the keys undo and redo" {
  tab = open_puzzle()
  tab.press_in(hex("C3"), "space")
  tab.press("ctrl+z")
  expect tab.name_of(hex("C3")) == "C3"
  tab.press("ctrl+shift+z")
  expect tab.name_of(hex("C3")) == "C3, turbine, makes 4"
}

fn hold(tab: BrowserTab, key: Str, repeats: Int) {
  tab.key_down(key)
  for _ in 0..repeats { tab.key_repeat(key) }
  tab.key_up(key)
}

test "holding h down for two seconds only gives a nudge" {
  tab = open_puzzle()
  hold(tab, "h", 60)
  expect tab.count(css(".finish")) == 0 and tab.is_visible("Tell me more")
}

test "a key that's held down does just what one press does" {
  set_time_limit(120s)
  single_keys = all.map(command => command.keys).filter(keys => not keys.has('+'))
  for key in single_keys + ["enter", "space"] {
    (pressed, held) = (open_puzzle(browser: "pressed {key}"), open_puzzle(browser: "held {key}"))
    for tab in [pressed, held] { tab.focus(hex("C3")) }
    pressed.press(key)
    hold(held, key, 1)
    expect held.screen() == pressed.screen()
    pressed.close()
    held.close()
  }
}

test "the arrows, Undo and Redo do repeat" {
  tab = open_puzzle()
  mark(tab, "Turbine", "C3 B2 A1")
  hold(tab, "down", 2)
  expect tab.is_focused(hex("D4"))

  tab.key_down("ctrl")
  hold(tab, "z", 2)
  expect tab.is_visible("0 of 5 turbines marked")
  tab.key_down("shift")
  hold(tab, "z", 1)
  expect tab.is_visible("2 of 5 turbines marked")
}
