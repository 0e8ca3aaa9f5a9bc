// The ways in which a reading can be made up of single turbines' outputs.
import ./moor { wake_length }
import ./power { full_power }

// What a turning turbine makes when it's as sheltered as it can be.
const least_power = full_power - wake_length

// Each sum has its largest terms first. They take no account of the wind.
pub fn sums_to(reading: Int, most_terms: Int, largest: Int = full_power) -> List<List<Int>> {
  if reading == 0 { return [[]] }
  if most_terms == 0 { return [] }

  var sums = List<List<Int>>()
  for first in reverse least_power..=min(largest, reading) {
    for rest in sums_to(reading - first, most_terms - 1, largest: first) {
      sums.push([first] + rest)
    }
  }

  sums
}

pub fn spell(sum: [Int]) -> Text { sum.map(term => "{term}").join("+") }

expect sums_to(8, 7).map(sum => spell(sum)) == ["4+4", "4+2+2", "3+3+2", "2+2+2+2"]
expect sums_to(9, 3).map(sum => spell(sum)) == ["4+3+2", "3+3+3"]
expect sums_to(each(1, 13), 3).is_empty()
