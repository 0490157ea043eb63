// The keyboard's commands. One list feeds both the keys and their sheet in How to play.
import widgets/shortcuts { Command }
import ./words { letter }

pub type Action = pick(Size) | shave | undo | rewind | start_over | hint | menu | how_to_play

pub fn general_commands() -> List<Command<Action>> {
  [
    Command { id: :shave, label: "Shave", keys: "s" },
    Command { id: :undo, label: "Undo", keys: "z" },
    Command { id: :rewind, label: "Rewind", keys: "backspace" },
    Command { id: :start_over, label: "Start over", keys: "r" },
    Command { id: :hint, label: "Hint", keys: "h" },
    Command { id: :menu, label: "Menu", keys: "m" },
    Command { id: :how_to_play, label: "How to play", keys: "?" },
  ]
}

pub fn commands(side_count: Size) -> List<Command<Action>> {
  general_commands() + List.filled_by(side_count, side => Command {
    id: Action.pick(side),
    label: "Side {letter(side)}",
    keys: letter(side).lower_ascii(),
  })
}
