import test_tabs { BrowserTab, css, wait }
import ./page_helpers { choose, mark, open_puzzle, open_sized, solve, wait_for_moor }

with test_tabs

fn open_marked() -> BrowserTab {
  tab = open_puzzle()
  mark(tab, "Turbine", "C3 C4")
  tab
}

fn is_asking(tab: BrowserTab) -> Bool { tab.count(css("dialog[open]")) == 1 }

fn marked(tab: BrowserTab) -> Text { tab.texts(css(".ground:not(.misty)")).join(" ") }

test "Start over asks about the moor by name, and Escape keeps the marks" {
  tab = open_marked()
  tab.click("Start over")
  expect tab.has_text(css("dialog"), "Croft 1") and tab.is_focused("Keep my marks")
  tab.press("d")
  tab.press("escape")
  expect not is_asking(tab) and tab.is_focused("Start over")
  expect tab.name_of(css(".board")) == "The moor on Monday"
  expect tab.is_visible("2 of 5 turbines marked")
  tab.press("d")
  expect tab.name_of(css(".board")) == "The moor on Tuesday"
}

test "nothing changes while it asks or when the marks are kept, not even an open hint" {
  tab = open_marked()
  tab.press("h")
  before = tab.screen()
  tab.press_in("Start over", "enter")
  for key in ["4", "d", "h", "ctrl+z"] { tab.press(key) }
  match each("escape", "enter", "a click") {
    "a click" => tab.click("Keep my marks")
    key => tab.press(key)
  }

  expect tab.screen() == before and tab.is_visible("Tell me more")
}

test "once the player agrees, the marks and the hint go, and Ctrl+Z brings the marks back" {
  tab = open_marked()
  tab.press("h")
  tab.click("Start over")
  tab.click("Rub them all out")
  expect tab.is_visible("0 of 5 turbines marked") and tab.count(css(".hint")) == 0
  tab.press("ctrl+z")
  expect marked(tab) == "C3 C4"
}

test "the question closes when another tab changes the marks, and can be asked again" {
  (first, second) = (open_marked(), open_puzzle())
  first.click("Start over")
  expect is_asking(first)
  mark(second, "Turbine", "C5")
  expect not is_asking(first)
  expect marked(first) == "C3 C4 C5" and marked(second) == "C3 C4 C5"

  second.click("Undo")
  expect not is_asking(first)
  first.click("Start over")
  first.click("Rub them all out")
  expect marked(first) == "" and marked(second) == ""
}

test "the question stays when another tab marks another moor" {
  (first, second) = (open_marked(), open_puzzle("/?moor=croft-2"))
  first.click("Start over")
  mark(second, "Turbine", "C5")
  first.click("Rub them all out")
  expect marked(first) == "" and marked(second) == "C5"
}

test "a yes doesn't rub out a mark that another tab made while it asked, unheard" {
  tab = open_marked()
  theirs = tab.stored(:unsent, "sheet-croft-1")
  mark(tab, "Turbine", "C4")
  tab.click("Start over")
  tab.store(:unsent, "sheet-croft-1", theirs, is_heard: false)
  tab.click("Rub them all out")
  expect marked(tab) == "C3 C4" and not is_asking(tab)
}

test "leaving the moor closes the question, and rubs out nothing on either moor" {
  tab = open_marked()
  choose(tab, "Croft 2")
  mark(tab, "Turbine", "A1")
  tab.click("Start over")
  expect tab.has_text(css("dialog"), "Croft 2")
  tab.back()
  wait_for_moor()
  expect not is_asking(tab) and marked(tab) == "C3 C4"
  tab.forward()
  wait_for_moor()
  expect not is_asking(tab) and marked(tab) == "A1"
}

test "a double click on Start over doesn't answer, and one on an answer marks no hex" {
  set_time_limit(120s)
  (width, height) = each((375, 630), (1280, 800))
  tab = open_sized("croft-1", width, height)
  mark(tab, "Turbine", "C3 C4")
  tab.double_click("Start over")
  expect is_asking(tab) and marked(tab) == "C3 C4"
  wait(1s)
  (answer, left) = each(("Keep my marks", "C3 C4"), ("Rub them all out", ""))
  tab.double_click(answer)
  expect marked(tab) == left
}

test "Play it again doesn't ask, and leaves the tick" {
  tab = open_puzzle()
  solve(tab)
  tab.click("Play it again")
  expect not is_asking(tab) and marked(tab) == ""
  tab.click(css(".chooser"))
  expect tab.name_of(css("a.solved")) == "Croft 1, solved"
}
