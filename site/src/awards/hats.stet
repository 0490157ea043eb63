// The cones that have earned a chef's hat. They're saved apart from the scores, so that a tab with
// an older page can't drop them when it records a win.
import json { Json }
import ../attempts/attempt { Attempt }
import ../cones/cone { Choice }

pub type Hats { earned: Set<Choice> }
pub Hats is Json

pub fn Hats.new() -> Hats { Hats { earned: Set() } }

pub fn Hats.has(self, choice: Choice) -> Bool { @earned.has(choice) }

// A surprise never comes round again, so its hat isn't kept.
pub fn Hats.record(edit self, attempt: Attempt) {
  spec played = attempt.cone.choice
  claim if attempt.earns_hat() and played is not :surprise(_) {
    @has(played)
  } else {
    identical(self, old self)
  }

  // No hat is ever lost, and a win earns none for another cone.
  claim every choice: Choice {
    if (old self).has(choice) { @has(choice) }
  }

  claim every choice: Choice { choice == played or @has(choice) == (old self).has(choice) }

  choice = attempt.cone.choice
  if attempt.earns_hat() and choice is not :surprise(_) { _ = @earned.add(choice) }
}
