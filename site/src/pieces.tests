import test_tabs { BrowserTab, css }
import ./page_helpers { hex, mark, open_puzzle }

with test_tabs

const board = css("#moor")
const head = css(".roost .eye")
const far_wing = css(".roost .wing.far")

// With reduced motion, the wyvern lands at once.
fn open_with_wyvern_on_c3() -> BrowserTab {
  tab = open_puzzle()
  tab.set_reduced_motion(true)
  mark(tab, "Wyvern", "C3")
  tab
}

// Aims the next click on the board at a part of the drawing, this share of the way down it.
fn aim_at(tab: BrowserTab, part: Str, depth: F64 = 0.5) {
  (frame, box) = (tab.bounding_box(board), tab.bounding_box(part))
  tab.point_at(board, box.x + box.width / 2.0 - frame.x, box.y + box.height * depth - frame.y)
}

fn click_there(tab: BrowserTab) {
  tab.pointer_down()
  tab.pointer_up()
}

fn c3_and_b2(tab: BrowserTab) -> Text { "{tab.name_of(hex("C3"))}; {tab.name_of(hex("B2"))}" }

test "a click on the wyvern's head, or on the top of its wing, rubs it out" {
  set_time_limit(120s)
  tab = open_with_wyvern_on_c3()
  if each(true, false) { aim_at(tab, head) } else { aim_at(tab, far_wing, depth: 0.15) }
  click_there(tab)
  expect c3_and_b2(tab) == "C3, turbine, makes 4; B2"
  tab.click("Undo")
  expect c3_and_b2(tab) == "C3, turbine, wyvern, makes 0; B2"
}

test "the Turbine tool takes the wyvern's turbine away by its head" {
  set_time_limit(120s)
  tab = open_with_wyvern_on_c3()
  tab.click("Turbine")
  aim_at(tab, head)
  click_there(tab)
  expect tab.count(css(".misty")) == 19 and tab.is_disabled("Start over")
}

test "a right click on the wyvern's head rules it out of its own hex" {
  set_time_limit(120s)
  tab = open_with_wyvern_on_c3()
  aim_at(tab, head)
  tab.right_click(board)
  expect c3_and_b2(tab) == "C3, turbine, no wyvern, makes 4; B2"
}

test "the hex above the wyvern keeps its name and its clicks" {
  set_time_limit(120s)
  tab = open_with_wyvern_on_c3()
  name = tab.bounding_box(css(".ground text", text: "B2"))
  expect name.y + name.height <= tab.bounding_box(css(".roost")).y
  mark(tab, "Turbine", "B2")
  expect c3_and_b2(tab) == "C3, turbine, wyvern, makes 0; B2, turbine, makes 4"
}
