// Plays Glen 1 on the page and on a plain model of the marks, and compares them after each move.
import random
import test_tabs { BrowserTab, css }
import ./helpers { farm_at, plain_output, plain_total }
import ./moor { Wind }
import ./page_helpers { hex, open_puzzle, reading, reload }

// These few hexes shelter each other in every wind, so the moves often run into one another.
const patch: List<Text> = ["B2", "B3", "C2", "C3"]
const weekdays: List<Text> = ["Monday", "Tuesday", "Wednesday"]

// A hex's marks are the names of the tools that made them, or "" for none.
data Square { turbine: Text = "", wyvern: List<Text> = ["", "", ""] }

type Model {
  squares: List<Square> = List.filled(patch.size, Square {}),
  earlier: List<List<Square>> = [],
  undone: List<List<Square>> = [],
  day: Int = 0,
}

fn Model.change_to(edit self, squares: [Square]) {
  if squares == @squares { return }
  @earlier.push(@squares)
  @undone.clear()
  @squares = squares
}

fn Model.use(edit self, tool: Str, at: Int) {
  var squares = copy @squares
  if tool.ends_with("turbine") {
    squares[at].turbine = if squares[at].turbine == tool { "" } else { tool }
    for edit mark in squares[at].wyvern {
      if mark == "wyvern" { mark = "" }
    }
  } else if squares[at].wyvern[@day] == tool {
    squares[at].wyvern[@day] = ""
  } else {
    if tool == "wyvern" {
      for edit square in squares {
        if square.wyvern[@day] == tool { square.wyvern[@day] = "" }
      }

      squares[at].turbine = "turbine"
    }

    squares[at].wyvern[@day] = tool
  }

  @change_to(squares)
}

fn Model.undo(edit self) {
  squares = @earlier.pop() else return
  @undone.push(replace(edit @squares, squares))
}

fn Model.redo(edit self) {
  squares = @undone.pop() else return
  @earlier.push(replace(edit @squares, squares))
}

fn Model.turning(self, day: Int) -> List<Text> {
  var names = List<Text>()
  for at, square in @squares {
    if square.turbine == "turbine" and square.wyvern[day] != "wyvern" { names.push(patch[at]) }
  }

  names
}

fn Model.expect_on(self, tab: BrowserTab, winds: [Wind]) {
  for at, square in @squares {
    var words: List<Text> = [patch[at], square.turbine, square.wyvern[@day]]
    if square.turbine == "turbine" {
      words.push("makes {plain_output(@turning(@day), winds[@day], patch[at])}")
    }

    expect tab.name_of(hex(patch[at])) == words.filter(word => word != "").join(", ")
  }

  for day, wind in winds {
    for cable in ["B", "C", "2", "3"] {
      made = plain_total(@turning(day), wind, cable)
      name = "{weekdays[day]}, cable {cable}"
      expect tab.name_of(reading(name)).starts_with("{name}: {made} of")
    }
  }

  built = @squares.count(square => square.turbine == "turbine")
  expect tab.texts(css(".actions b")) == ["{built} of 7"]
  expect tab.is_disabled("Undo") == @earlier.is_empty()
  expect tab.is_disabled("Redo") == @undone.is_empty()
}

test "the page agrees with a plain model of the marks" with test_tabs {
  set_time_limit(5m)
  farm = farm_at("glen-1")
  winds = farm.given.days.map(day => day.wind)
  tools = ["turbine", "maybe turbine", "no turbine", "wyvern", "maybe wyvern", "no wyvern"]
  tab = open_puzzle("/?moor=glen-1")
  var rng = random.new(each(1, 2, 3)), model = Model {}
  for _ in 0..120 {
    (tool, at) = ([0, 0, 0, 1, 2, 3, 3, 3, 4, 5][rng.below(10)], rng.below(patch.size))
    match rng.below(40) {
      0..=21 => {
        tab.press("{tool + 1}")
        tab.click(hex(patch[at]))
        model.use(tools[tool], at)
      }
      22..=23 => {
        tab.press("{tool + 1}")
        tab.right_click(hex(patch[at]))
        model.use(if tool < 3 { "no turbine" } else { "no wyvern" }, at)
      }
      24..=29 => {
        tab.press("d")
        model.day = (model.day + 1) % 3
      }
      30..=34 => {
        tab.press("ctrl+z")
        model.undo()
      }
      35..=37 => {
        tab.press("ctrl+shift+z")
        model.redo()
      }
      38 => {
        if tab.is_enabled("Start over") {
          tab.click("Start over")
          tab.click("Rub them all out")
        }

        model.change_to(Model {}.squares)
      }
      else => {
        reload(tab)
        model = Model { squares: model.squares }
      }
    }

    model.expect_on(tab, winds)
  }
}
