// The keyboard's shortcuts.
import widgets/shortcuts { Command }
import ./chooser
import ./edits
import ./game
import ./hint_card
import ./player
import ./rhythm { Spacing }
import ./selection

pub type Action =
  | move(down: Int, across: Int)
  | play_row
  | play_column
  | stop
  | spacing(Spacing)
  | dry
  | use_silences
  | erase
  | hint
  | undo
  | redo

const anytime: List<Command<Action>> = [
  Command { id: :move(-1, 0), label: "The tile above", keys: "up" },
  Command { id: :move(1, 0), label: "The tile below", keys: "down" },
  Command { id: :move(0, -1), label: "The tile to the left", keys: "left" },
  Command { id: :move(0, 1), label: "The tile to the right", keys: "right" },
  Command { id: :play_row, label: "Play its row", keys: "r" },
  Command { id: :play_column, label: "Play its column", keys: "c" },
  Command { id: :stop, label: "Stop the sound", keys: "escape" },
  Command { id: :undo, label: "Undo", keys: "mod+z" },
  Command { id: :redo, label: "Redo", keys: "mod+shift+z" },
]

pub const commands: List<Command<Action>> = anytime + until_solved

const until_solved: List<Command<Action>> = [
  Command { id: :spacing(:two), label: "Every 2 beats", keys: "2" },
  Command { id: :spacing(:three), label: "Every 3 beats", keys: "3" },
  Command { id: :spacing(:four), label: "Every 4 beats", keys: "4" },
  Command { id: :spacing(:six), label: "Every 6 beats", keys: "6" },
  Command { id: :dry, label: "Dry", keys: "d" },
  Command { id: :use_silences, label: "Use silences", keys: "s" },
  Command { id: :erase, label: "Erase the tile", keys: "backspace" },
  Command { id: :hint, label: "Hint", keys: "h" },
]

var listener = shortcuts.Listener()

pub fn press(event: KeyEvent) {
  chosen = @listener.press(event, if game.is_solved { anytime } else { commands }) else return

  // Holding a key such as D mustn't keep turning its mark on and off.
  if event.repeat and chosen is not (:move(_, _) | :undo | :redo) { return }
  match chosen {
    :move(down, across) => move(down, across)
    :play_row => player.toggle(:clue(game.grid.row_of(selection.spot)))
    :play_column => player.toggle(:clue(game.grid.column_of(selection.spot)))
    :stop => player.stop()
    :spacing(spacing) => chooser.choose_spacing(spacing)
    :dry => chooser.choose(:dry)
    :use_silences => edits.use_silences()
    :erase => edits.erase()
    :hint => hint_card.ask()
    :undo => edits.undo()
    :redo => edits.redo()
  }
}

fn move(down: Int, across: Int) {
  selection.select(game.grid.moved(selection.spot, down, across))
  selection.focus()
}
