// Which copy of a cone's game is the latest, and what help does to each.
//
// A tab knows of two copies: the one that all tabs share, and its own. Every change is saved to the
// shared copy, so that's the latest, unless it has been dropped. Storage may have refused it, or
// the menu may have stopped leading to its cone. Each tab then goes by its own copy.
//
// Help has to be saved even then, to reach the other tabs. But it isn't a change, and mustn't put
// this tab's game over a later one. So it saves a stand-in, which marks each tab's own copy as
// helped and leaves it its steps. The next change replaces the stand-in.
import ./attempt { Attempt }
import ./kept { KeptGame, resume }

pub type SharedCopy = missing | unreadable | saved(KeptGame)

pub data Copies { shared: SharedCopy, own: KeptGame? }

pub fn Copies.latest(self) -> KeptGame? {
  claim if @shared is :saved(game) and not game.is_stand_in { result == game }
  claim if @shared is :saved(game) and game.is_stand_in and @own is some(own) and not own.is_won() {
    result is some(latest) and latest.steps == own.steps and latest.is_helped
  }

  match @shared {
    :missing => @own
    :unreadable => none
    :saved(game) if game.is_stand_in and @own is some(own) and not own.is_won() => KeptGame {
      ..own,
      is_helped: true,
    }
    :saved(game) => game
  }
}

// What all tabs share, once help has been asked for in this attempt.
pub fn Copies.shared_after_help(self, attempt: Attempt) -> KeptGame {
  // Help makes a stand-in just where no change has been saved.
  claim result.is_stand_in == not (@shared is :saved(game) and not game.is_stand_in)

  match @shared {
    :saved(game) => KeptGame { ..after_help(attempt, copy game), is_stand_in: game.is_stand_in }
    :missing | :unreadable => KeptGame { ..after_help(attempt, none), is_stand_in: true }
  }
}

// What this tab comes back to, once help has been asked for in this attempt. A win stays as it is,
// so that a reload still moves on from it.
pub fn Copies.own_after_help(self, attempt: Attempt) -> KeptGame {
  if attempt.game.status() == :won { KeptGame(attempt) } else { after_help(attempt, @latest()) }
}

// Marks a copy as helped. If it has no game to go on with, the attempt takes its place.
fn after_help(attempt: Attempt, kept: KeptGame?) -> KeptGame {
  spec before = resume(attempt.cone, kept)
  spec after = resume(attempt.cone, result)

  // Help costs an unfinished game none of its steps, and is never shaken off by coming back.
  claim if kept is some(found) and found.is_unfinished_on(attempt.cone) {
    after.steps == before.steps and after.is_helped()
  }

  claim if attempt.game.status() != :won { after.is_helped() }

  if kept is some(found) and found.is_unfinished_on(attempt.cone) {
    return KeptGame { ..found, is_helped: true }
  }

  KeptGame { ..KeptGame(attempt), is_helped: true }
}
