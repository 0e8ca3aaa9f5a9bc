// The sums of single turbines' outputs that can make up a reading.
import ./moor { wake_length }
import ./power { full_power }

// What a turning turbine makes when it's as sheltered as it can be.
const least_power = full_power - wake_length

// Whether the terms add up to the reading, and fall from `largest` or less to 2 or more.
pub spec fn is_sum(terms: [Int], reading: Int, most_terms: Int, largest: Int) -> Bool {
  terms.sum() == reading
    and terms.size <= most_terms
    and (every term in terms { 2 <= term <= largest })
    and every at in 1..terms.size { terms[at] <= terms[at - 1] }
}

// Each sum has its largest terms first. They take no account of the wind.
pub fn sums_to(reading: Int, most_terms: Size, largest: Int = full_power) -> List<List<Int>> {
  claim every sum in result { is_sum(sum, reading, most_terms, largest) }
  claim every sum: List<Int> {
    if is_sum(sum, reading, most_terms, largest) { result.has(sum) }
  }

  if reading == 0 { return [[]] }
  if most_terms == 0 { return [] }

  var sums = List<List<Int>>()
  for first in reverse least_power..=min(largest, reading) {
    invariant every sum: List<Int> {
      if is_sum(sum, reading, most_terms, largest) and sum[0] > first { sums.has(sum) }
    }

    rests = sums_to(reading - first, most_terms - 1, largest: first)
    prove every sum: List<Int> {
      if is_sum(sum, reading, most_terms, largest) and sum[0] == first {
        is_sum(sum[1..], reading - first, most_terms - 1, first)
          and rests.has(sum[1..])
          and sum == [first] + sum[1..]
      }
    }

    sums.append(rests.map(rest => [first] + rest))
  }

  sums
}

// Whether the terms can be dealt out so that each range gets one that lies in it. They can, unless
// more ranges are squeezed between two bounds than there are terms between them (Hall's theorem).
pub fn can_make(ranges: [(Int, Int)], sum: [Int]) -> Bool {
  ranges.size == sum.size and every low in least_power..=full_power {
    every high in low..=full_power {
      ranges.count(((least, most)) => low <= least and most <= high)
        <= sum.count(term => low <= term <= high)
    }
  }
}

pub fn spell(sum: [Int]) -> Text { sum.map(term => "{term}").join("+") }

expect sums_to(8, 7).map(sum => spell(sum)) == ["4+4", "4+2+2", "3+3+2", "2+2+2+2"]
expect sums_to(9, 3).map(sum => spell(sum)) == ["4+3+2", "3+3+3"]
expect sums_to(each(1, 13), 3).is_empty()
expect can_make([(2, 4), (4, 4), (3, 4)], [4, 3, 2])
expect not can_make([(2, 4), (3, 4), (3, 4)], each([4, 2, 2], [4, 4]))
