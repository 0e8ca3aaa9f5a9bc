// The numbered puzzles that a player can choose from.
import json { Json }
import ./moor { Moor }
import ./setter { Farm }

pub table Level | title: Str | radius: Int | turbine_count: Size | day_count: Size {
  croft         | "Croft"    | 2           | 5                   | 2
  glen          | "Glen"     | 2           | 7                   | 3
  fell          | "Fell"     | 3           | 11                  | 3
  summit        | "Summit"   | 3           | 14                  | 4
}

pub Level is Json

pub const puzzles_per_level = 24

pub type PuzzleNumber = Int where 1 <= it <= puzzles_per_level

pub data PuzzleId { level: Level, number: PuzzleNumber }
pub PuzzleId is Json

pub const first_puzzle = PuzzleId { level: :croft, number: 1 }

pub fn Level.puzzles(self) -> List<PuzzleId> {
  List.filled_by(puzzles_per_level, at => PuzzleId { level: self, number: at + 1 })
}

pub fn all_puzzles() -> List<PuzzleId> { Level.all.flat_map(level => level.puzzles()) }

pub fn PuzzleId.title(self) -> Text { "{@level.title} {@number}" }

// The puzzle's name in a link, and in the browser's storage.
pub fn PuzzleId.slug(self) -> Text { "{@level.name}-{@number}" }

pub fn find(slug: Str) -> PuzzleId? { all_puzzles().first_where(id => id.slug() == slug) }

pub fn PuzzleId.next(self) -> PuzzleId? {
  ids = all_puzzles()
  ids.get((try ids.find(self)) + 1)
}

pub fn PuzzleId.seed(self) -> Int { Int(@level) * 1000 + @number }

// How many layouts the setter throws away before each puzzle's own. Trying them all again would
// take seconds. The one that follows is still set in full, so no proof depends on these numbers.
table rejects(level: Level) -> [Size; puzzles_per_level] {
  :croft  => [0, 0, 1, 1, 0, 0, 0, 0, 0, 0, 0, 1, 0, 0, 0, 0, 0, 0, 0, 1, 0, 0, 1, 0]
  :glen   => [33, 14, 14, 14, 0, 10, 5, 5, 7, 23, 24, 14, 1, 15, 0, 0, 15, 24, 4, 0, 3, 14, 26, 5]
  :fell   => [0, 1, 6, 3, 1, 1, 2, 3, 1, 4, 6, 0, 12, 0, 1, 1, 3, 1, 2, 6, 0, 3, 2, 3]
  :summit => [5, 53, 9, 4, 11, 35, 38, 14, 29, 40, 18, 31, 18, 222, 12, 11, 50, 71, 26, 0, 61, 29, 10, 21]
}

pub fn PuzzleId.reject_count(self) -> Size { rejects(@level)[@number - 1] }

pub fn PuzzleId.farm(self) -> Farm {
  claim result.given.turbine_count == @level.turbine_count
  claim result.given.days.size == @level.day_count
  claim setter.needs_every_day(result.given) and setter.has_a_new_wind_each_day(result.given)

  land = Moor(@level.radius)
  setter.set_farm(land, @level.turbine_count, @level.day_count, @seed(), skipping: @reject_count())
}
