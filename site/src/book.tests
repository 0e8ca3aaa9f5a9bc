import codec
import sha256

expect find("glen-3") == PuzzleId { level: :glen, number: 3 }
expect find(each("", "glen", "glen-0", "glen-25", "bog-1")) is none

test "each puzzle leads to the next, up to the last" {
  expect first_puzzle.next() == find("croft-2")
  expect find("croft-24")?.next() == find("glen-1")
  expect find("summit-24")?.next() is none
}

// Links and saved marks name a puzzle by its number, so a change to the setter mustn't change it.
test "every puzzle can be set, differs from the rest, and stays as it was published" {
  set_time_limit(5m)
  var described = Set<Text>()
  for id in all_puzzles() {
    farm = id.farm()
    expect farm.given.days.size == id.level.day_count
    expect farm.given.turbine_count == id.level.turbine_count
    days = farm.given.days.map(day => "{day.wind.name} {json.encode(day.readings)}")
    described.add(days.join(" "))
  }

  expect described.size == 96
  expect codec.hex(sha256.sha256(described.keys().join("\n")))[..16] == "e648d710ae7cbef0"
}
