import test_tabs { css }
import ./page_helpers { hex, mark, open_puzzle }

with test_tabs

test "the logbook has each cable's readings, and says which the marks meet" {
  tab = open_puzzle()
  expect tab.texts(css(".readings .name")).join(" ") == "A B C D E 1 2 3 4 5"
  expect tab.texts(css(".readings .reading")).join(" ")
    == "0 0 0 0 12 9 4 4 0 0 0 0 0 0 8 4 4 7 4 2"

  mark(tab, "Turbine", "D5")
  expect tab.texts(css(".readings .met")).filter(text => text != "0") == ["4", "4", "4"]
  expect tab.name_of(css(".readings .over")) == "Tuesday, cable 5: 4 of 2"
}

test "choosing a reading shows its day, its cable and its sums" {
  tab = open_puzzle()
  mark(tab, "Turbine", "C1 C2")
  tab.click("Tuesday, cable C: 7 of 9")
  expect tab.texts(css(".vane text")) == ["north-east wind"]
  expect tab.texts(css(".meter.chosen .tag")) == ["C"]
  expect tab.is_visible("On Tuesday cable C read 9, which is 4+3+2. Your turbines make 7.")

  tab.click(css(".meter.chosen"))
  expect tab.count(css(".close-look")) == 0
}

test "a reading's sums are those that the wind and the marks allow" {
  tab = open_puzzle()
  tab.click("Monday, cable C: 0 of 12")
  expect tab.has_text(css(".close-look"), "which is 4+4+4, 4+4+2+2, 4+3+3+2 or 3+3+3+3.")

  // Nothing is upwind of C1, so it makes 4 unless it's stopped.
  mark(tab, "Turbine", "C1")
  expect tab.has_text(css(".close-look"), "which is 4+4+4, 4+4+2+2, 4+3+3+2 or 3+3+3+3.")
  mark(tab, "No wyvern", "C1")
  expect tab.has_text(css(".close-look"), "which is 4+4+4, 4+4+2+2 or 4+3+3+2.")
  mark(tab, "No turbine", "C2 C3")
  expect tab.has_text(css(".close-look"), "which is 4+4+4.")
  mark(tab, "No turbine", "C4")
  expect tab.has_text(css(".close-look"), "read 12, but no sum fits your marks.")
}

test "a cable's buttons fill only its blank hexes" {
  tab = open_puzzle()
  mark(tab, "Turbine", "D3")
  mark(tab, "Maybe turbine", "D4")
  tab.click("Tuesday, cable D: 4 of 4")
  tab.click("Mark the rest empty")
  tab.click("Pencil the wyvern along it")
  expect ["D2", "D3", "D4", "C3"].map(name => tab.name_of(hex(name))) == [
    "D2, no turbine",
    "D3, turbine, maybe wyvern, makes 4",
    "D4, maybe turbine, maybe wyvern",
    "C3",
  ]
}
