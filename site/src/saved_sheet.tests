import test_tabs { BrowserTab, TabStorageArea, css }
import ./page_helpers { click_slowly, hex, mark, open_puzzle, reload }

with test_tabs

test "Undo brings back a turbine with its wyvern, and Redo takes both again" {
  tab = open_puzzle()
  expect tab.is_disabled("Undo") and tab.is_disabled("Start over")
  mark(tab, "Wyvern", "D4")
  mark(tab, "No turbine", "D4")
  tab.click("Undo")
  expect tab.name_of(hex("D4")) == "D4, turbine, wyvern, makes 0"
  tab.click("Redo")
  expect tab.name_of(hex("D4")) == "D4, no turbine" and tab.is_disabled("Redo")
}

test "starting over can be undone" {
  tab = open_puzzle()
  mark(tab, "Turbine", "A1 A2")
  tab.click("Start over")
  tab.click("Rub them all out")
  expect tab.is_visible("0 of 5 turbines marked")
  tab.click("Undo")
  expect tab.is_visible("2 of 5 turbines marked")
}

test "marks outlast a reload" {
  tab = open_puzzle()
  mark(tab, "Maybe wyvern", "B2")
  reload(tab)
  expect tab.name_of(hex("B2")) == "B2, maybe wyvern"
}

// A test can't kill the browser, so this looks at where the marks are kept.
test "marks are kept where a browser's crash can't take them" {
  tab = open_puzzle()
  mark(tab, "Turbine", "C3")
  expect tab.stored_keys(:unsent) == ["sheet-croft-1"]
}

test "two tabs share their marks, and neither undoes the other's" {
  (first, second) = (open_puzzle(), open_puzzle())
  mark(first, "Turbine", "C3")
  first.click("Hint")
  mark(second, "Turbine", "C4")
  expect first.is_visible("2 of 5 turbines marked")
  expect first.is_disabled("Undo") and first.count(css(".hint")) == 0
}

// Earlier versions of the page kept the marks in :local.
fn either_area() -> TabStorageArea { each(TabStorageArea.unsent, TabStorageArea.local) }

test "play goes on if what's saved is damaged, or if nothing can be saved" {
  tab = open_puzzle()
  tab.store(either_area(), "sheet-croft-1", "scorched")
  mark(tab, "Turbine", "C3")
  tab.set_storage_full(true)
  mark(tab, "Turbine", "C4 C5")
  expect tab.is_visible("3 of 5 turbines marked")
}

test "marks that couldn't be saved are saved with the next move, once there's room" {
  tab = open_puzzle()
  mark(tab, "Turbine", "C3")
  tab.set_storage_full(true)
  mark(tab, "Turbine", "C4")
  expect tab.is_visible("Your changes couldn't be saved on this device.")
  tab.set_storage_full(false)
  mark(tab, "Turbine", "C5")
  reload(tab)
  expect tab.is_visible("3 of 5 turbines marked")
}

// C3 is hex 16, and C4 is hex 17.
const c3_turbine = `[{"piece":"turbine","hex":16},"here"]`
const c4_turbine = `[{"piece":"turbine","hex":17},"here"]`
const c3_perch = `[{"piece":{"wyvern":0},"hex":16},"here"]`
const c4_perch = `[{"piece":{"wyvern":0},"hex":17},"here"]`

fn open_with_saved(marks: [Str]) -> BrowserTab {
  tab = open_puzzle()
  tab.store(either_area(), "sheet-croft-1", "\{\"marks\":[{marks.join(",")}]\}")
  reload(tab)
  tab
}

test "marks that were saved on an earlier visit are read back" {
  tab = open_with_saved([c3_turbine, c4_turbine, c3_perch])
  expect tab.is_visible("2 of 5 turbines marked")
  expect tab.texts(css("[role=tab] small")) == ["wyvern on C3", "no perch yet"]
}

test "marks from an earlier visit can be added to, and stay gone after starting over" {
  tab = open_with_saved([c3_turbine])
  mark(tab, "Turbine", "C4")
  reload(tab)
  expect tab.is_visible("2 of 5 turbines marked")

  tab.click("Start over")
  tab.click("Rub them all out")
  reload(tab)
  expect tab.is_visible("0 of 5 turbines marked")
}

test "saved marks that can't be read open as a blank moor" {
  tab = open_with_saved([c3_turbine, c4_turbine.first_bytes(10)])
  expect tab.count(css(".misty")) == 19 and tab.is_disabled("Start over")
}

test "saved marks with two perches in a day, or one on bare ground, aren't used" {
  tab = if each(true, false) {
    open_with_saved([c3_turbine, c4_turbine, c3_perch, c4_perch])
  } else {
    open_with_saved([c4_turbine, c3_perch])
  }

  expect tab.is_visible("0 of 5 turbines marked")
  expect tab.texts(css("[role=tab] small")) == ["no perch yet", "no perch yet"]
}

// Saves a turbine on C3 as another tab would, before this one can hear of it.
fn save_behind_its_back(tab: BrowserTab) {
  tab.store(:unsent, "sheet-croft-1", "\{\"marks\":[{c3_turbine}]\}", is_heard: false)
}

test "a click doesn't wipe out a mark that another tab has just made" {
  tab = open_puzzle()
  save_behind_its_back(tab)
  mark(tab, "Turbine", "C4")
  reload(tab)
  expect tab.name_of(hex("C3")).starts_with("C3, turbine")
}

test "no control changes marks that the player has yet to see" {
  tab = open_puzzle()
  mark(tab, "Turbine", "D3 D4")
  tab.click("Undo")
  control = each(
    hex("C3"),
    hex("A1"),
    "Undo",
    "Redo",
    "Start over",
    "Mark the rest empty",
    "Pencil the wyvern along it",
    "Mark it for me",
  )
  tab.click("Monday, cable C: 0 of 12")
  if control == "Mark it for me" {
    click_slowly(tab, "Hint")
    click_slowly(tab, "Tell me more")
  }

  save_behind_its_back(tab)
  theirs = tab.stored(:unsent, "sheet-croft-1")
  tab.click(control)
  if control == "Start over" { tab.click("Rub them all out") }
  expect tab.stored(:unsent, "sheet-croft-1") == theirs

  // The page catches up, and forgets all that was about the marks that it had.
  expect tab.texts(css(".ground:not(.misty)")) == ["C3"]
  expect tab.is_disabled("Undo") and tab.is_disabled("Redo") and tab.count(css(".hint")) == 0
  mark(tab, "Turbine", "C4")
  expect tab.texts(css(".ground:not(.misty)")) == ["C3", "C4"]
}
