import ./book

fn walkthrough(slug: Str) -> List<Text> {
  farm = book.find(slug)?.farm() else panic("it's in the book")
  var marked = Sheet(), said = List<Text>()
  while not marked.solves(farm.given) {
    hint = hints.find(farm, marked) else panic("the hints ran out")
    words = explain(farm.given, marked, hint)
    said.push("{words.nudge} {words.conclusion}")
    hint.apply(edit marked)
  }

  said
}

test "the hints explain a dip, and then what follows from it" {
  said = walkthrough("croft-2")
  expect said[0]
    == "On Monday cable D read 0, so nothing on it was turning. "
      + "On Tuesday cable D read 4, which is a single turbine or 2+2. The wind blew along it. "
      + "Shelter alone can't explain the dip. So on Monday the wyvern was somewhere on cable D, "
      + "and on Tuesday the wyvern wasn't on D2, D3, D4 or D5."
  expect said[1]
    == "On Monday cable C read 0, so nothing on it was turning. "
      + "The wyvern was elsewhere. So there's no turbine on C1, C2, C3, C4 or C5."
}

test "a hint names the perches that are left, when those are few" {
  expect walkthrough("croft-1")
    .any(said => said.ends_with("on Tuesday the wyvern was on A3, B3, D3 or E3."))
}
