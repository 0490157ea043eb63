// The games that the browser keeps. Each cone has its own key, so that tabs on different cones
// can't overwrite each other, and damage to one game spares the rest.
import json
import page
import ./menu/attempt { Attempt }
import ./menu/kept { KeptGame, after_help }
import ./menu/shift { Choice }

pub const prefix = "kept/"
const open_name = "open"
const latest_surprise_name = "latest surprise"

// What storage wouldn't take, which lasts until the page is left.
var unsaved = Map<Text, Text>()

fn name_of(choice: Choice) -> Text {
  match choice {
    :level(index) => "level {index + 1}"
    :special(day) => "special {day}"
    :surprise(seed) => "surprise {seed}"
  }
}

// Saves the game under its cone's name, and as the one that's open, both for this tab and for any
// new one.
pub fn keep(attempt: Attempt) {
  kept = KeptGame(attempt)
  write(name_of(kept.choice), json.encode(kept))
  leave_open(kept)
}

// Marks the cone's game as helped, which may be a later one than this attempt.
pub fn keep_help(attempt: Attempt) {
  kept = after_help(attempt, find(attempt.shift.choice))
  write(name_of(kept.choice), json.encode(kept))

  // A reload still moves on from a win.
  leave_open(if attempt.game.status() == :won { KeptGame(attempt) } else { kept })
}

fn leave_open(kept: KeptGame) {
  text = json.encode(kept)
  _ = store(:session, open_name, text)
  _ = store(:local, open_name, text)
}

pub fn find(choice: Choice) -> KeptGame? { decode(try read(name_of(choice)), choice) }

pub fn moves_in(choice: Choice) -> Int { find(choice)?.moves_in() else 0 }

fn decode(text: Str, choice: Choice) -> KeptGame? {
  kept = try json.try_decode<KeptGame>(text)
  if kept.choice == choice { kept } else { none }
}

// The cone that was open before the page loaded, unless it had been won, and its kept game.
pub fn left_open() -> (Choice, KeptGame?)? {
  key = prefix + open_name
  text = try (Storage.get(:session, key) else Storage.get(:local, key))
  open = try json.try_decode<KeptGame>(text)
  if open.is_won() { return none }

  // Another tab may have changed the game since then. If it has dropped it, this copy serves.
  (open.choice, decode(read(name_of(open.choice)) else text, open.choice))
}

pub fn set_latest_surprise(seed: Int) { write(latest_surprise_name, "{seed}") }

fn latest_surprise() -> Choice? { :surprise(try (try read(latest_surprise_name)).to_int()) }

pub fn unfinished_surprise() -> Choice? {
  choice = try latest_surprise()
  if find(choice) is some(kept) and kept.is_won() { none } else { choice }
}

// Drops the games that the menu no longer leads to.
pub fn tidy(todays_special: Choice) {
  latest = latest_surprise().map(name_of)
  for key in Storage.keys(:local) {
    name = key.strip_prefix(prefix) else continue
    is_earlier = name.starts_with("special ") and name < name_of(todays_special)
    is_replaced = name.starts_with("surprise ") and name != latest
    if is_earlier or is_replaced { _ = store(:local, name, none) }
  }
}

fn read(name: Str) -> Text? { Storage.get(:local, prefix + name) else @unsaved.get(name) }

fn write(name: Str, text: Str) {
  if store(:local, name, text) { _ = @unsaved.swap_remove(name) } else { @unsaved[name] = text }
}

// If this fails, it drops the older text too, which would otherwise come back in place of the new.
fn store(area: page.StorageArea, name: Str, text: Str?) -> Bool {
  // No game is ever saved over the scores, and none is dropped along with them.
  claim before Storage.set(_, changed) { changed.starts_with("kept/") }

  key = prefix + name
  if Storage.get(area, key) == text or Storage.set(area, key, text) { return true }
  _ = Storage.set(area, key, none)
  false
}
