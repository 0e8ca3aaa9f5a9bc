import test_tabs { BrowserTab, css, open_blank_tab }
import ./page_helpers { choose, mark, open_puzzle, reload, solve, solve_by_hints, visit }

with test_tabs

fn ticked(tab: BrowserTab) -> List<Text> {
  tab.click(css(".chooser"))
  slugs = book.all_puzzles().map(id => id.slug())
  found = slugs.filter(slug => tab.count(css("a.solved[href='?moor={slug}']")) == 1)
  tab.click("Close")
  found
}

// Only the area :unsent is sure to outlast a crash. test/crash.mjs kills a real browser.
fn crash_and_open(tab: BrowserTab, address: Str) {
  for key in tab.stored_keys(:local) { tab.store(:local, key, none, is_heard: false) }
  visit(tab, address)
}

test "a crash takes none of the player's work, whichever moor is opened next" {
  set_time_limit(120s)
  tab = open_puzzle()
  solve(tab)
  is_replayed = each(false, true)
  if is_replayed { tab.click("Play it again") }
  choose(tab, "Croft 2")
  solve_by_hints(tab)
  choose(tab, "Croft 3")
  mark(tab, "Turbine", "A1")

  crash_and_open(tab, "/?moor=croft-{each(1, 2, 4)}")
  expect ticked(tab) == ["croft-1", "croft-2"]
  choose(tab, "Croft 3")
  expect tab.is_visible("1 of 5 turbines marked")
  choose(tab, "Croft 1, solved")
  expect tab.is_visible("The mist has lifted!") == not is_replayed
}

// As an earlier version of the page saved it.
const old_progress = `{"latest":{"level":"glen","number":2},"solved":[{"level":"croft","number":1},{"level":"fell","number":7}]}`

test "ticks from an earlier version show without their moors being opened, beside new ones" {
  tab = open_blank_tab()
  tab.store(:local, "progress", old_progress)
  visit(tab, "/")
  expect tab.texts(css(".chooser")) == ["Glen 2"] and ticked(tab) == ["croft-1", "fell-7"]

  choose(tab, "Croft 2")
  solve_by_hints(tab)
  reload(tab)
  expect ticked(tab) == ["croft-1", "croft-2", "fell-7"]
}

test "opening a moor that's ticked saves nothing over the ticks that a crash has yet to give back" {
  tab = open_puzzle()
  solve(tab)
  tab.store(:local, "progress", old_progress)
  tab.store(:unsent, "ticks", none)
  reload(tab)
  expect tab.is_visible("The mist has lifted!") and tab.stored(:unsent, "ticks") is none
}

test "two tabs keep each other's ticks" {
  (first, second) = (open_puzzle("/?moor=croft-1"), open_puzzle("/?moor=croft-2"))
  solve(first)
  solve_by_hints(second)
  expect ticked(first) == ["croft-1", "croft-2"] and ticked(second) == ["croft-1", "croft-2"]
}

test "a tick that couldn't be saved is saved with the next moor, once there's room" {
  tab = open_puzzle()
  tab.set_storage_full(true)
  solve(tab)
  expect ticked(tab) == ["croft-1"]
  tab.set_storage_full(false)
  choose(tab, "Croft 2")
  crash_and_open(tab, "/?moor=croft-2")
  expect ticked(tab) == ["croft-1"]
}
