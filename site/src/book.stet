// The numbered puzzles that a player can choose from.
import json { Json }
import ./moor { Moor }
import ./setter { Farm }

pub table Level | title: Str | radius: Int | turbine_count: Size | day_count: Size {
  croft         | "Croft"    | 2           | 5                   | 2
  glen          | "Glen"     | 2           | 7                   | 3
  fell          | "Fell"     | 3           | 11                  | 3
  summit        | "Summit"   | 3           | 14                  | 4
}

pub Level is Json

pub const puzzles_per_level = 24

pub type PuzzleNumber = Int where 1 <= it <= puzzles_per_level

pub data PuzzleId { level: Level, number: PuzzleNumber }
pub PuzzleId is Json

pub const first_puzzle = PuzzleId { level: :croft, number: 1 }

pub fn Level.puzzles(self) -> List<PuzzleId> {
  List.filled_by(puzzles_per_level, at => PuzzleId { level: self, number: at + 1 })
}

pub fn all_puzzles() -> List<PuzzleId> { Level.all.flat_map(level => level.puzzles()) }

pub fn PuzzleId.title(self) -> Text { "{@level.title} {@number}" }

// The puzzle's name in a link, and in the browser's storage.
pub fn PuzzleId.slug(self) -> Text { "{@level.name}-{@number}" }

pub fn find(slug: Str) -> PuzzleId? { all_puzzles().first_where(id => id.slug() == slug) }

pub fn PuzzleId.next(self) -> PuzzleId? {
  ids = all_puzzles()
  ids.get((try ids.find(self)) + 1)
}

pub fn PuzzleId.farm(self) -> Farm {
  seed = Int(@level) * 1000 + @number
  setter.set_farm(Moor(@level.radius), @level.turbine_count, @level.day_count, seed)
}
