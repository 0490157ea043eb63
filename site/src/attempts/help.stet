// When a game is helped, and when a win earns its hat. Help is a hint or a Rewind.

// Starting over after a win sets its help aside. The fresh game isn't helped, but Undo can still
// bring back the win, and its help with it.
pub type Help = unhelped | helped(Timing) | set_aside(Timing)

// When help was first asked for. A won game can be helped after its last step, by a hint between
// Play again and its Undo.
pub type Timing = before_last_step | after_last_step

pub type Event = asked | step | start_over_after_win | undo

// Nothing else changes a game's help: not a Rewind that lands, or a Start over before a win.
pub table help_after(help: Help, event: Event) -> Help {
  :unhelped          | :asked                => :helped(:after_last_step)
  :helped(_)         | :step                 => :helped(:before_last_step)
  :helped(timing)    | :start_over_after_win => :set_aside(timing)
  :set_aside(timing) | :asked or :undo       => :helped(timing)
  :set_aside(_)      | :step                 => :unhelped
  _                  | _                     => help
}

pub fn Help.came_before_last_step(self) -> Bool {
  self is :helped(:before_last_step) | :set_aside(:before_last_step)
}

// Help that comes after the winning step doesn't count against it.
pub fn Help.earns_hat(self, is_won_at_par: Bool) -> Bool {
  is_won_at_par and not @came_before_last_step()
}
