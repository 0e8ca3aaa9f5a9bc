// These play Summit 1, which has four days. The figures were worked out apart from the page's code.
import test_tabs { BrowserTab, css, wait }
import ./page_helpers { hex, mark, open_puzzle, show_day }

with test_tabs

const turbines = "A3 A4 B1 B2 B4 C2 C3 D1 D2 D4 E5 E7 F6 F7"
const cables = "A B C D E F G 1 2 3 4 5 6 7"

table Weekday | title: Str  | wind: Str    | bearing: Int | perch: Str {
  monday      | "Monday"    | "south"      | 180          | "B2"
  tuesday     | "Tuesday"   | "north-west" | 300          | "A3"
  wednesday   | "Wednesday" | "south-east" | 120          | "D4"
  thursday    | "Thursday"  | "south-west" | 240          | "C2"
}

table readings(day: Weekday) -> Str {
  :monday    => "7 7 6 10 7 8 0 7 8 5 10 3 4 8"
  :tuesday   => "4 11 7 8 8 7 0 7 9 4 10 4 4 7"
  :wednesday => "6 9 7 8 7 8 0 7 9 7 7 4 4 7"
  :thursday  => "7 10 4 10 7 7 0 6 6 7 12 3 3 8"
}

// What the cables would carry if there were no wyvern.
table totals_unperched(day: Weekday) -> Str {
  :monday    => "7 9 6 10 7 8 0 7 10 5 10 3 4 8"
  :tuesday   => "8 11 6 8 8 7 0 7 9 7 10 4 4 7"
  :wednesday => "6 8 7 12 7 8 0 7 9 7 10 4 4 7"
  :thursday  => "7 10 7 10 7 7 0 6 9 7 12 3 3 8"
}

table gaps_unperched(day: Weekday) -> Str {
  :monday    => "B 2 over, 2 2 over"
  :tuesday   => "A 4 over, C 1 short, 3 3 over"
  :wednesday => "B 1 short, D 4 over, 4 3 over"
  :thursday  => "C 3 over, 2 3 over"
}

table outputs(day: Weekday) -> Str {
  :monday    => "3 4 3 0 4 4 2 4 4 2 3 4 4 4"
  :tuesday   => "0 4 4 4 3 3 4 3 2 3 4 4 4 3"
  :wednesday => "3 3 3 2 4 3 4 4 4 0 4 3 4 4"
  :thursday  => "3 4 3 3 4 0 4 3 3 4 3 4 3 4"
}

fn open_summit() -> BrowserTab { open_puzzle("/?moor=summit-1") }

// The meters that the marks don't meet, and by how much.
fn gaps(tab: BrowserTab) -> Text {
  (tags, amounts) =
    (tab.texts(css(".meter:not(.met) .tag")), tab.texts(css(".meter:not(.met) .gap")))
  List.filled_by(tags.size, at => "{tags[at]} {amounts[at]}").join(", ")
}

fn expect_to_show(tab: BrowserTab, day: Weekday) {
  expect tab.texts(css("[role=tab][aria-selected=true] b")) == [day.title]
  expect tab.name_of(css(".board")) == "The moor on {day.title}"
  expect tab.texts(css(".vane text")) == ["{day.wind} wind"]
  expect tab.attribute(css(".gusts"), "transform") == "rotate({day.bearing})"
  expect tab.texts(css(".meter .reading")).join(" ") == readings(day)
}

test "each of four days has its own name, wind and readings, and Next day goes round them all" {
  set_time_limit(120s)
  tab = open_summit()
  expect tab.texts(css("[role=tab] b")).join(" ") == "Monday Tuesday Wednesday Thursday"
  expect tab.texts(css(".readings th div")).join(" ") == "Mon Tue Wed Thu Mon Tue Wed Thu"
  for day in Weekday.all {
    expect_to_show(tab, day)
    expect tab.texts(css(".readings .today")).join(" ") == readings(day)
    for place in [
      "[role=tab][aria-selected=true]",
      ".readings:first-child th[aria-label={day.title}]",
      ".readings:last-child th[aria-label={day.title}]",
    ] {
      expect tab.attribute(css("{place} .arrow path"), "transform") == "rotate({day.bearing})"
    }

    tab.press("d")
  }

  expect_to_show(tab, :monday)
}

test "on a moor of three days, Next day goes from Wednesday to Monday" {
  tab = open_puzzle("/?moor=glen-1")
  for name in ["Tuesday", "Wednesday", "Monday"] {
    tab.press("d")
    expect tab.name_of(css(".board")) == "The moor on {name}"
  }
}

test "the meters and the logbook total the marks for each of four days" {
  set_time_limit(120s)
  tab = open_summit()
  mark(tab, "Turbine", turbines)
  for day in Weekday.all {
    (made, wanted) = (totals_unperched(day).words().list(), readings(day).words().list())
    for at, cable in cables.words().list() {
      expect tab.is_visible("{day.title}, cable {cable}: {made[at]} of {wanted[at]}")
    }

    tab.click("{day.title}, cable B: {made[1]} of {wanted[1]}")
    expect_to_show(tab, day)
    expect gaps(tab) == gaps_unperched(day)
    expect tab.has_text(css(".close-look"), "On {day.title} cable B read {wanted[1]},")
    expect tab.has_text(css(".close-look"), "Your turbines make {made[1]}.")
  }
}

test "each of four days has its own perch, and the moor is solved by the last" {
  set_time_limit(120s)
  tab = open_summit()
  mark(tab, "Turbine", turbines)
  for day in Weekday.all {
    expect not tab.is_visible("The mist has lifted!")
    show_day(tab, day.title)
    mark(tab, "Wyvern", day.perch)
    expect tab.texts(css(".marks .output")).join(" ") == outputs(day) and gaps(tab) == ""
    expect tab.name_of(hex(day.perch)) == "{day.perch}, turbine, wyvern, makes 0"
  }

  expect tab.texts(css("[role=tab] small")) == Weekday.all.map(day => "wyvern on {day.perch}")
  expect tab.is_visible("The mist has lifted!")
  expect tab.is_visible(
    "All 14 turbines are found. The wyvern sat on B2 on Monday, A3 on Tuesday, "
      + "D4 on Wednesday and C2 on Thursday."
  )

  wait(100ms)
  for day in Weekday.all {
    wait(2s)
    expect_to_show(tab, day)
    expect tab.texts(css(".marks .output")).join(" ") == outputs(day)
  }
}

test "a late day's pencil notes and wrong marks stay on that day" {
  set_time_limit(120s)
  tab = open_summit()
  show_day(tab, "Wednesday")
  mark(tab, "Wyvern", "C2")
  tab.click("Thursday, cable G: 0 of 0")
  tab.click("Pencil the wyvern along it")
  for day in Weekday.all {
    show_day(tab, day.title)
    expect tab.count(css(".marks .wing-note")) == if day == :thursday { 4 } else { 0 }
  }

  for _ in 0..2 { tab.press("h") }
  expect tab.texts(css(".hint b")) == ["The wyvern wasn't on C2 on Wednesday."]
  expect_to_show(tab, :wednesday)
  expect tab.texts(css(".hinted")) == ["C2"]
  tab.press("d")
  expect tab.count(css(".hinted")) == 0
}
