import random
import ./book { Level }
import ./cable_hints
import ./helpers { farm_at, hex_at, hexes_at, partly_marked }
import ./hint_reader { beliefs, follow_words }
import ./knowledge { Piece, Spot }
import ./setter { Farm }
import ./sheet { Mark }

fn walkthrough(slug: Str) -> List<Text> {
  farm = farm_at(slug)
  var marked = Sheet(), said = List<Text>()
  while not marked.solves(farm.given) {
    hint = hints.find(farm, marked) else panic("the hints ran out")
    words = explain(farm.given, marked, hint)
    said.push("{words.nudge} {words.working} {words.conclusion}")
    hint.apply(edit marked)
  }

  said
}

test "the hints explain a dip, and then what follows from it" {
  said = walkthrough("croft-2")
  expect said[0]
    == "On Monday cable D read 0, so nothing on it was turning. "
      + "On Tuesday cable D read 4, which is a single turbine. The wind blew along it. "
      + "Shelter alone can't explain the dip. In all four ways, on Monday the wyvern is on the "
      + "cable; and on Tuesday the wyvern is off the cable. "
      + "So on Monday the wyvern was somewhere on cable D, "
      + "and on Tuesday the wyvern wasn't on D2, D3, D4 or D5."
  expect said[1]
    == "On Monday cable C read 0, so nothing on it was turning. "
      + "The wyvern was elsewhere. C1, C2, C3, C4 and C5 are empty in the only way. "
      + "So there's no turbine on C1, C2, C3, C4 or C5."
}

test "a hint names the perches that are left, when those are few" {
  expect walkthrough("croft-1")
    .any(said => said.ends_with("on Tuesday the wyvern was on A3, B3, D3 or E3."))
}

test "a conclusion about a hex upwind says which turbine needs its shelter, or can't have it" {
  (slug, working) = each(
    ("croft-2", "In it, D4 can't have shelter from D2 or D3. So"),
    ("croft-2", "the wyvern is on A1, as A2 can't have its shelter. So"),
    (
      "croft-1",
      "on Tuesday either the wyvern is on the cable, or C3 needs shelter from turbines on C1 and C2. So",
    ),
    (
      "croft-6",
      "either on Monday E4 can't have shelter from D3, or on Tuesday D4 can't have shelter from D3. So",
    ),
  )
  expect walkthrough(slug).any(said => said.contains(working))
}

fn take_hint(farm: Farm, edit marked: Sheet) {
  follow(farm, edit marked, hints.find(farm, marked) else panic("the hints ran out"))
}

// A hint's words have to be true, and to come to just what "Mark it for me" marks.
fn follow(farm: Farm, edit marked: Sheet, hint: Hint) {
  told = follow_words(farm, marked, explain(farm.given, marked, hint))
  hint.apply(edit marked)
  expect beliefs(farm, marked) == told
}

// slow/read_back.sh raises this to 300.
const sets_per_moor = 6

// After the first four sets, the player is keener on some kinds of mark than on others.
fn set_of_marks(farm: Farm, number: Int, set: Int) -> Sheet {
  if [0.0, 0.2, 0.5, 0.9].get(set) is some(share) { return partly_marked(farm, share, number) }

  var rng = random.new(set * 100 + number), marked = Sheet()
  shares = List.filled_by(4, _ => rng.float() * rng.float())
  for fact in partly_marked(farm, 1.0, 0).facts(farm.given) {
    kind = (if fact.spot.piece == :turbine { 0 } else { 2 }) + (if fact.is_there { 0 } else { 1 })
    if rng.chance(shares[kind]) {
      marked.write(fact.spot, if fact.is_there { :here } else { :not_here })
    }
  }

  marked
}

test "on every moor, each hint's words are true and say what it marks" {
  set_time_limit(10m)
  id = book.all_puzzles()[each(0..Level.all.size * book.puzzles_per_level)]
  farm = id.farm()
  for set in 0..sets_per_moor {
    var marked = set_of_marks(farm, id.number, set)
    while not marked.solves(farm.given) { take_hint(farm, edit marked) }
  }
}

// The player asks about cables at random, which comes to many steps that Hint would never choose.
test "on every moor, the words of each hint on a cable are true and say what it marks" {
  set_time_limit(10m)
  id = book.all_puzzles()[each(0..Level.all.size * book.puzzles_per_level)]
  farm = id.farm()
  for set in 0..sets_per_moor {
    var marked = set_of_marks(farm, id.number, set), rng = random.new(set)
    while not marked.solves(farm.given) {
      (cable, shown) = (rng.below(farm.given.land.cables.size), rng.below(farm.given.days.size))
      if cable_hints.find(farm, marked, cable, shown) is :hint(hint) {
        follow(farm, edit marked, hint)
      } else if rng.chance(0.1) {
        take_hint(farm, edit marked)
      }
    }
  }
}

fn said_about(piece: Piece, name: Str, mark: Mark) -> Text {
  farm = farm_at("croft-1")
  var marked = Sheet()
  marked.write(Spot { piece, hex: hex_at(name) }, mark)
  words = explain(farm.given, marked, hints.find(farm, marked) else panic("there's no hint"))
  expect words.nudge == "One of your marks is wrong."
  words.conclusion
}

// Croft 1 has turbines on C3, C4, C5, D3 and D4. The wyvern is on D4, and then on D3.
test "each kind of wrong mark is corrected the right way round" {
  expect said_about(:turbine, "B2", :here) == "There's no turbine on B2."
  expect said_about(:turbine, "C4", :not_here) == "C4 isn't empty."
  expect said_about(:wyvern(1), "D4", :here) == "The wyvern wasn't on D4 on Tuesday."
  expect said_about(:wyvern(0), "D4", :not_here) == "The wyvern can't be ruled out of D4 on Monday."
  expect said_about(:wyvern(1), "D3", :not_here)
    == "The wyvern can't be ruled out of D3 on Tuesday."
}

// Cable 4 has B4, D4 and E4. The wyvern is on it both days, so the fall from 8 to 7 is all shelter.
test "a dip isn't put down to the wyvern if it was on the cable both days" {
  farm = farm_at("croft-6")
  var marked = Sheet()
  marked.fill_blanks(:turbine, hexes_at("B3 B4 E3 E4"), :here)
  marked.fill_blanks(:turbine, hexes_at("A1 A2 A3 B1 B2 C1 C2 C3 C4 C5 D2 D5 E5"), :not_here)
  marked.fill_blanks(:wyvern(0), hexes_at("E4"), :here)
  marked.fill_blanks(:wyvern(1), hexes_at("D4 E4"), :not_here)
  words = explain(farm.given, marked, hints.find(farm, marked) else panic("there's no hint"))
  expect words.nudge.contains("cable 4 read 8") and words.nudge.contains("cable 4 read 7")
  expect words.conclusion
    == "So there's a turbine on D4, and there's no turbine on D3, "
      + "and on Tuesday the wyvern was on B4."
  expect not words.working.contains("dip")
  take_hint(farm, edit marked)
}

// This step rules out D2, which leaves A2. It takes another step to put the wyvern there.
test "a hint only says where the wyvern was if it would mark it there" {
  farm = farm_at("glen-15")
  var marked = Sheet()
  marked.fill_blanks(:turbine, hexes_at("C5 E4"), :here)
  marked.fill_blanks(:turbine, hexes_at("B1 B2 B3 B4 C2 D5 E5"), :not_here)
  marked.fill_blanks(:wyvern(0), hexes_at("A2 D2"), :not_here)
  marked.fill_blanks(:wyvern(1), hexes_at("A2 C5 D4 E3"), :not_here)
  marked.fill_blanks(:wyvern(2), hexes_at("A1 A3 C1 C3 C4 C5 D3 D4 E3 E4"), :not_here)
  words = explain(farm.given, marked, hints.find(farm, marked) else panic("there's no hint"))
  expect words.conclusion.ends_with(
    "on Tuesday the wyvern was on E4, and on Wednesday the wyvern can only have been on A2."
  )
  take_hint(farm, edit marked)
}

// Hint would place the wyvern first, but a cable can be asked about at any time.
test "a hint on a cable places a wyvern that has one place left, and says that the marks did it" {
  farm = farm_at("croft-1")
  var marked = Sheet()
  marked.fill_blanks(
    :wyvern(0),
    farm.given.land.hexes.filter(hex => hex != hex_at("D4")),
    :not_here,
  )
  marked.fill_blanks(:turbine, hexes_at("A1 A2 A3"), :not_here)
  :hint(hint) = cable_hints.find(farm, marked, 0, 1) else panic("there's no hint")
  words = explain(farm.given, marked, hint)
  expect "{words.nudge} {words.working} {words.conclusion}"
    == "On Monday cable A read 0, so nothing on it was turning. The wyvern was elsewhere. "
      + "Your marks leave the wyvern just one place on Monday. "
      + "In the only way, the wyvern is on D4. So on Monday the wyvern was on D4."
  follow(farm, edit marked, hint)
}
