// How much power the turbines make on one day.
import ./moor { Hex, Wind, hex_count, upwind }

pub const full_power = 4

// Whether each hex has a turbine.
pub type Layout = [Bool; hex_count]

pub fn layout_of(hexes: [Hex]) -> Layout {
  claim every hex: Hex { result[hex] == hexes.has(hex) }

  var layout = [false; hex_count]
  for hex in hexes { layout[hex] = true }
  layout
}

// The perch is none while a player has yet to place the wyvern.
pub fn is_turning(turbines: Layout, perch: Hex?, hex: Hex) -> Bool {
  turbines[hex] and perch != hex
}

// The number of turning turbines close upwind of a hex.
pub fn shelter(turbines: Layout, perch: Hex?, wind: Wind, hex: Hex) -> Int {
  upwind(hex, wind).count(other => is_turning(turbines, perch, other))
}

pub fn output(turbines: Layout, perch: Hex?, wind: Wind, hex: Hex) -> Int {
  spec turning_upwind = upwind(hex, wind).count(other => turbines[other] and perch != other)
  claim if turbines[hex] and perch != hex { result == max(0, 4 - turning_upwind) }
  claim if perch == hex or not turbines[hex] { result == 0 }
  claim 0 <= result <= 4

  // Shelter never stops a turbine. The logbook's sums and the hints' words rely on this.
  claim if turbines[hex] and perch != hex { 2 <= result <= 4 }

  if not is_turning(turbines, perch, hex) { return 0 }
  max(0, full_power - shelter(turbines, perch, wind, hex))
}

// What a cable over these hexes reads.
pub fn total(turbines: Layout, perch: Hex?, wind: Wind, hexes: [Hex]) -> Int {
  claim (result == 0) == every hex in hexes { not turbines[hex] or perch == hex }

  hexes.sum(hex => output(turbines, perch, wind, hex))
}

// Every hex makes just what it would if the wyvern's turbine had never been built.
pub proof fn a_perch_shelters_nothing(
  turbines: Layout,
  without: Layout,
  perch: Hex,
  wind: Wind,
  hex: Hex,
) {
  require every other: Hex { without[other] == (turbines[other] and other != perch) }
  claim output(turbines, perch, wind, hex) == output(without, none, wind, hex)
}
