// Everything that a button on the toolbar can do, and the key that does the same.
import widgets/shortcuts { Command }
import ./player
import ./tools { Tool }

pub type Action = choose(Tool) | stamp | pause | hurry

pub const all: List<Command<Action>> = Tool.all.map(tool => Command {
  id: Action.choose(tool),
  label: tool.label,
  keys: "{Int(tool) + 1}",
})
  + [
    Command { id: Action.stamp, label: "Stamp", keys: "s" },
    Command { id: Action.pause, label: "Pause", keys: "p" },
    Command { id: Action.hurry, label: "Hurry", keys: "h" },
  ]

var listener = shortcuts.Listener()

pub fn press(event: KeyEvent) { run(@listener.press(event, all) else return) }

pub fn run(action: Action) {
  match action {
    :choose(tool) => tools.choose(tool)
    :stamp => player.meddle(:stamp)
    :pause => player.toggle_pause()
    :hurry => player.toggle_hurry()
  }
}
