import ./deduction
import ./firm_marks
import ./helpers { cable_called, farm_at, hexes_at, muddled, partly_marked }
import ./plain_ways { plain_ways }
import ./sheet { Sheet }
import ./way_reader { check_lines }

test tally {
  0, [1]    => "No way fits, so one of your marks must be wrong."
  0, [0, 1] => "No way fits both Monday and Tuesday, so one of your marks must be wrong."
  1, [2]    => "1 way fits."
  7, [0, 2] => "7 ways fit both Monday and Wednesday."
}

fn said_of_croft_1(cable: Str, days: [Int], marked: Sheet) -> List<Text> {
  given = farm_at("croft-1").given
  marks = firm_marks.known_from(given, marked)
  ways.find(given, marked, cable_called(given, cable), days)
    .map(way => { "{title(way)}. {lines(marks, way).join(" ")}" })
}

// On Monday cable D read 4, in a north wind. B1 and C2 are upwind of D3.
test "a way says only what the marks don't" {
  var marked = Sheet()
  marked.fill_blanks(:turbine, hexes_at("D2 D4 D5"), :not_here)
  expect said_of_croft_1("D", [0], marked) == ["D3. Monday: wyvern off the cable."]

  marked.fill_blanks(:wyvern(0), hexes_at("E5"), :here)
  expect said_of_croft_1("D", [0], marked) == ["D3. Monday: no turbine on B1 or C2."]

  marked.fill_blanks(:turbine, hexes_at("B1 C2"), :not_here)
  expect said_of_croft_1("D", [0], marked) == ["D3. Monday: nothing else is forced."]
}

test "a way puts the wyvern on a marked turbine whose shelter it can't have" {
  var marked = Sheet()
  marked.fill_blanks(:turbine, hexes_at("D2 D4 D5"), :not_here)
  marked.fill_blanks(:turbine, hexes_at("C2"), :here)
  expect said_of_croft_1("D", [0], marked) == ["D3. Monday: wyvern on C2; no turbine on B1."]
}

test "what's said of a way is true, and is all that it forces, with right or wrong marks" {
  set_time_limit(5m)
  farm = farm_at(each("croft-3", "glen-5", "glen-15", "fell-2", "summit-7"))
  given = farm.given
  for seed, share in [0.2, 0.4, 0.6, 0.9] {
    for slips in [0, 8] {
      marked = muddled(farm, partly_marked(farm, share, seed), slips, seed)
      marks = firm_marks.known_from(given, marked)
      for cable in 0..given.land.cables.size {
        for days in deduction.pairs_of_days(given) + [[0]] {
          model = plain_ways(given, marked, cable, days)
          for at, way in ways.find(given, marked, cable, days) {
            check_lines(given, marked, cable, days, model[at], lines(marks, way))
          }
        }
      }
    }
  }
}
