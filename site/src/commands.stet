// The keyboard's shortcuts.
import widgets/shortcuts { Command }
import ./address
import ./drafting
import ./hints
import ./playing
import ./rules/color { Color }

pub type Order =
  | advance(lane: Int)
  | undo
  | restart
  | hint
  | pick_brush(Color?)
  | undo_edit
  | shuffle
  | help

pub var shows_help = false

// No move is made behind the help, however it was opened.
tested claim not (@shows_help and playing.is_watching)

pub fn set_help(is_shown: Bool) {
  if is_shown { playing.stop_watching() }
  @shows_help = is_shown
}

pub live all = (if address.is_in_workshop { workshop_commands() } else { play_commands() })
  + [Command { id: Order.help, label: "How to play", keys: "?" }]

fn play_commands() -> List<Command<Order>> {
  var commands = List.filled_by(playing.game.street.lanes.size, lane => {
    Command { id: Order.advance(lane), label: "Advance lane {lane + 1}", keys: "{lane + 1}" }
  })

  commands.push(Command { id: :undo, label: "Undo", keys: "z" })
  commands.push(Command { id: :restart, label: "Restart", keys: "r" })
  commands.push(Command { id: :hint, label: "Hint", keys: "h" })
  commands
}

fn workshop_commands() -> List<Command<Order>> {
  [
    Command { id: :pick_brush(:red), label: "Place red", keys: "r" },
    Command { id: :pick_brush(:yellow), label: "Place yellow", keys: "y" },
    Command { id: :pick_brush(:blue), label: "Place blue", keys: "b" },
    Command { id: :pick_brush(none), label: "Place gaps", keys: "g" },
    Command { id: :undo_edit, label: "Undo", keys: "z" },
    Command { id: :shuffle, label: "Shuffle", keys: "s" },
  ]
}

pub fn run(order: Order) {
  match order {
    :advance(lane) => playing.advance(lane)
    :undo => playing.undo()
    :restart => playing.start_over()
    :hint => hints.ask()
    :pick_brush(brush) => drafting.pick_brush(brush)
    :undo_edit => drafting.take_back()
    :shuffle => drafting.shuffle()
    :help => set_help(true)
  }
}
