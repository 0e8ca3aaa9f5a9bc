// Which puzzles the player has solved, and which they had open last.
import json { Json }
import storage
import ./book { PuzzleId }

data Progress { latest: PuzzleId = book.first_puzzle, solved: Set<PuzzleId> = Set() }
Progress is Json

live saved = storage.slot("progress", Progress {})

pub live latest = @saved.value.latest
pub live solved = @saved.value.solved

pub fn note_opened(id: PuzzleId) { @saved.change(it => it.latest = id) }
pub fn note_solved(id: PuzzleId) { _ = @saved.change(it => it.solved.add(id)) }
