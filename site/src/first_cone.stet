// The cone that the page opens on, after a reload or in a new tab.
import ./calendar
import ./records
import ./shelf
import ./attempts/attempt { Attempt }
import ./attempts/kept { KeptGame, resume }
import ./cones/cone { Cone }

pub fn first_attempt() -> Attempt {
  if reopened() is some(left) { return left }
  choice = records.first_unplayed() else calendar.todays_special
  resume(Cone(choice), shelf.find(choice))
}

fn reopened() -> Attempt? {
  (choice, kept) = try shelf.left_open()
  has_moves = kept is some(found) and found.moves_in() > 0
  if choice.is_special_before(calendar.todays_special) and not has_moves { return none }
  resume(Cone(choice), kept)
}

// A reload changes no game, and drops none unless it has opened another cone.
pub fn arrive_at(first: Attempt) {
  is_same_cone = shelf.left_open() is some((choice, _)) and choice == first.cone.choice
  if not is_same_cone { shelf.tidy(calendar.todays_special) }
  shelf.leave_open(KeptGame(first))
}
