// The page's keyboard shortcuts.
import widgets/shortcuts { Command, Listener }

import ./building/tool { Tool }
import ./film
import ./hand
import ./player
import ./views/controls
import ./views/help
import ./workbench

pub type Action =
  | play_or_pause
  | step
  | step_back
  | skip
  | back_out
  | undo
  | redo
  | show_help
  | pick(Tool)

const general: List<Command<Action>> = [
  Command { id: :play_or_pause, label: "Run or pause", keys: "r" },
  Command { id: :step, label: "One tick", keys: "t" },
  Command { id: :step_back, label: "One tick back", keys: "b" },
  Command { id: :skip, label: "Skip to the verdict", keys: "s" },
  Command { id: :back_out, label: "Cancel or stop", keys: "escape" },
  Command { id: :undo, label: "Undo", keys: "mod+z" },
  Command { id: :redo, label: "Redo", keys: "mod+shift+z" },
  Command { id: :show_help, label: "How it works", keys: "?" },
]

pub live all = general + hand.tools.map(tool => Command {
  id: Action.pick(tool),
  label: tool.title,
  keys: "{Int(tool) + 1}",
})

var listener = Listener()

pub fn press(event: KeyEvent) {
  match @listener.press(event, @all) else return {
    :play_or_pause => if not event.repeat { player.operate(:play_or_pause) }
    :step => player.operate(:step)
    :step_back => player.step_back()
    :skip => controls.skip()
    :back_out => if not event.in_text_field { back_out() }
    :undo => workbench.undo()
    :redo => workbench.redo()
    :show_help => help.show()
    :pick(tool) => hand.pick(tool)
  }
}

fn back_out() {
  if hand.is_building {
    hand.cancel()
  } else if player.is_filming {
    film.end()
  } else {
    player.operate(:stop)
  }
}
