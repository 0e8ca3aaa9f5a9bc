// Which puzzles the player has solved, and which they had open last.
import json { Json }
import storage
import ./book { PuzzleId }

// `solved` has the ticks that an earlier version of the page left. They count, but get no more.
data Progress { latest: PuzzleId = book.first_puzzle, solved: Set<PuzzleId> = Set() }
Progress is Json

live saved = storage.slot("progress", Progress {})

// The area :unsent outlasts a crash, but what a crash took only comes back a moment after the page
// opens. Saving sooner could overwrite it, so just opening a puzzle mustn't save here.
live ticks = storage.slot("ticks", Set<PuzzleId>(), area: :unsent)

pub live latest = @saved.value.latest
pub live solved = Set.of(@saved.value.solved.keys() + @ticks.value.keys())

pub fn note_opened(id: PuzzleId) {
  @saved.change(it => it.latest = id)

  // There may be room by now for a tick that couldn't be saved.
  if @ticks.has_failed {
    @ticks.change(_ => {})
  }
}

pub fn note_solved(id: PuzzleId) {
  if not @solved.has(id) { _ = @ticks.change(it => it.add(id)) }
}
