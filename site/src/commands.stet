// The keyboard's shortcuts.
import widgets/shortcuts { Command }
import ./game { game }
import ./tools { Tool }

pub type Shortcut = pick_up(Tool) | next_day | hint | undo | redo

pub const all: List<Command<Shortcut>> = Tool.all.map(tool => Command {
  id: Shortcut.pick_up(tool),
  label: tool.label,
  keys: "{Int(tool) + 1}",
})
  + [
    Command { id: Shortcut.next_day, label: "Next day", keys: "d" },
    Command { id: Shortcut.hint, label: "Hint", keys: "h" },
    Command { id: Shortcut.undo, label: "Undo", keys: "mod+z" },
    Command { id: Shortcut.redo, label: "Redo", keys: "mod+shift+z" },
  ]

// Whether it goes on acting while its key is held down.
pub fn Shortcut.repeats(self) -> Bool { self is :undo | :redo }

pub fn run(play: game, shortcut: Shortcut) {
  match shortcut {
    :pick_up(tool) => play.pick_up(tool)
    :next_day => play.show_day((play.day + 1) % play.given.days.size)
    :hint => play.advance_hint()
    :undo => play.step_back()
    :redo => play.step_forward()
  }
}
