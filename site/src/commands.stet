// The keyboard's shortcuts.
import widgets/shortcuts { Command }
import ./game { game }
import ./tools { Tool }

pub type Shortcut = pick_up(Tool) | next_day | hint | undo | redo

pub const all: List<Command<Shortcut>> = Tool.all.map(tool => Command {
  id: Shortcut.pick_up(tool),
  label: tool.label,
  keys: "{Int(tool) + 1}",
})
  + [
    Command { id: Shortcut.next_day, label: "Next day", keys: "d" },
    Command { id: Shortcut.hint, label: "Hint", keys: "h" },
    Command { id: Shortcut.undo, label: "Undo", keys: "mod+z" },
    Command { id: Shortcut.redo, label: "Redo", keys: "mod+shift+z" },
  ]

// Whether it goes on acting while its key is held down.
fn Shortcut.repeats(self) -> Bool { self is :undo | :redo }

var listener = shortcuts.Listener()

// The keys are heard by the whole page, which outlasts any one game, so a shortcut is handed over
// here.
var pending: Shortcut? = none

pub fn hear(event: KeyEvent) {
  shortcut = @listener.press(event, all) else return
  if shortcut.repeats() or not event.repeat { @pending = shortcut }
}

// Runs the shortcuts on this game, apart from any that was pressed before it began.
pub view Shortcuts(play: game) {
  task obey {
    loop {
      @pending = none
      await until @pending is not none
      if @pending is some(shortcut) { run(play, shortcut) }
    }
  }
}

fn run(play: game, shortcut: Shortcut) {
  match shortcut {
    :pick_up(tool) => play.pick_up(tool)
    :next_day => play.looking.show_day((play.day + 1) % play.given.days.size)
    :hint => play.advance_hint()
    :undo => play.marks.step_back()
    :redo => play.marks.step_forward()
  }
}
