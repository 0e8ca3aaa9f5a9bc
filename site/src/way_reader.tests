// Reads what's said of a way as a player would, and holds it to the plain model. It has to be true,
// and to leave out nothing that the way forces.
import ./helpers { hex_at }
import ./hint_reader { cut_at, day_called, names }
import ./moor { Hex }
import ./plain_ways { Filling, PlainWay, open_perches }
import ./puzzle { Puzzle }
import ./sheet { Sheet }

pub fn hexes_in(text: Str, conjunction: Str) -> List<Hex> {
  names(text, conjunction).map(name => hex_at(name))
}

// The hexes of "a turbine on D4" or "turbines on D4 and E4", or none if it's about something else.
pub fn turbines_in(text: Str, noun: Str) -> List<Hex>? {
  list = try (text.strip_prefix("a {noun} on ") else text.strip_prefix("{noun}s on "))
  hexes = hexes_in(list, "and")
  expect text.starts_with("a ") == (hexes.size == 1)
  hexes
}

// What a player believes of one day, once they've taken in a way.
data Picture { perches: List<Hex>, built: List<Hex> = [], empty: List<Hex> = [] }

fn Picture.take_in(edit self, cable: [Hex], said: Str) {
  if said.strip_prefix("wyvern ") is some(places) {
    for place in places.split_text(", and ") {
      if place == "off the cable" {
        @perches.retain(hex => not cable.has(hex))
      } else if place.strip_prefix("not on ") is some(list) {
        @perches.retain(hex => not hexes_in(list, "or").has(hex))
      } else {
        @perches = hexes_in(place.strip_prefix("on ") else panic("“{place}” is no place"), "or")
      }
    }
  } else if said.strip_prefix("no turbine on ") is some(list) {
    @empty = hexes_in(list, "or")
    @perches.retain(hex => not hexes_in(list, "or").has(hex))
  } else if said.strip_prefix("needs ") is some(needed) {
    turning = turbines_in(needed, "turning turbine")
    if turning is some(hexes) { @perches.retain(hex => not hexes.has(hex)) }
    @built.extend(turning else turbines_in(needed, "turbine") else panic("“{said}” needs nothing"))
  } else {
    expect said == "nothing else is forced"
  }
}

pub fn check_lines(
  given: Puzzle,
  marked: Sheet,
  cable: Int,
  days: [Int],
  way: PlainWay,
  lines: [Text],
) {
  line = given.land.cables[cable].hexes
  open = given.land.hexes.filter(hex => {
    marked.mark(:turbine, hex) is none | some(:maybe) and not line.has(hex)
  })

  var built = List<Hex>(), empty = List<Hex>()
  for at, day in days {
    (weekday, rest) = cut_at(lines[at], ": ")
    expect day_called(weekday) == day

    allowed = open_perches(given, marked, day)
    var seen = Picture { perches: allowed.filter(hex => way.hexes.has(hex) or not line.has(hex)) }
    for said in (rest.strip_suffix(".") else panic("it has no full stop")).split_text("; ") {
      seen.take_in(line, said)
    }

    fillings = way.fillings[at]
    expect seen.perches == given.land.hexes.filter(hex => fillings.any(it => it.perch == hex))
    expect seen.built.sorted() == open.filter(hex => fillings.all(it => it.turbines.has(hex)))
    expect seen.empty == open.filter(hex => fillings.all(it => it.empty.has(hex)))

    // It says nothing of the wyvern that the marks say already.
    if seen.perches == allowed { expect not rest.contains("wyvern") }
    built.extend(seen.built.sorted())
    empty.extend(seen.empty)
  }

  disputed = built.filter(hex => empty.has(hex))
  expect lines.size == days.size + min(1, disputed.size)
  if lines.get(days.size) is some(remark) {
    list =
      cut_at(cut_at(remark, "The days disagree about ").1, ", so this can't be the real way.").0
    expect hexes_in(list, "and") == disputed
  }
}
