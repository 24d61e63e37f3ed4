// The keyboard shortcuts.
import widgets/shortcuts { Command }

import ./draft
import ./game
import ./hints
import ./screens

pub type Action = turn(index: Size) | undo | redo | start_over | hint

pub const standing_commands: List<Command<Action>> = [
  Command { id: Action.undo, label: "Undo", keys: "z" },
  Command { id: Action.redo, label: "Redo", keys: "y" },
  Command { id: Action.start_over, label: "Start over", keys: "r" },
  Command { id: Action.hint, label: "Ask for a hint", keys: "h" },
]

live arrow_commands = List.filled_by(game.level.start.chart.arrows.size, index => {
  Command { id: Action.turn(index), label: "Reverse arrow {index + 1}", keys: "{index + 1}" }
})

live commands = match screens.showing {
  :game => @arrow_commands + standing_commands
  :checking => []
  :maker => standing_commands.filter(command => command.id is :undo | :redo)
}

var listener = shortcuts.Listener()

pub fn press(event: KeyEvent) {
  chosen = @listener.press(event, @commands) else return
  match chosen {
    :undo if screens.showing == :maker => draft.undo_step()
    :redo if screens.showing == :maker => draft.redo_step()
    :turn(index) => game.reverse_arrow(index)
    :undo => game.undo_step()
    :redo => game.redo_step()
    :start_over => game.start_over()
    :hint => hints.ask()
  }
}
