// What a click on a hex does.
import ./knowledge { Piece }
import ./sheet { Mark }

pub table Tool  | label: Str      | is_for_wyvern: Bool | mark: Mark {
  turbine       | "Turbine"       | false               | :here
  maybe_turbine | "Maybe turbine" | false               | :maybe
  no_turbine    | "No turbine"    | false               | :not_here
  wyvern        | "Wyvern"        | true                | :here
  maybe_wyvern  | "Maybe wyvern"  | true                | :maybe
  no_wyvern     | "No wyvern"     | true                | :not_here
}

pub fn Tool.piece(self, day: Int) -> Piece {
  if @is_for_wyvern { :wyvern(day) } else { :turbine }
}
