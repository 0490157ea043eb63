// The games that the browser keeps, and where they lie.
//
// The copy that all tabs share is under its cone's key. Each cone has its own, so that tabs on
// different cones can't overwrite each other, and damage to one game spares the rest.
//
// This tab's own copy is in `unshared`, or failing that under the "open" key in its session's
// storage, which outlasts a reload. A tab that has nothing there yet starts from the "open" key in
// local storage, which has the game that was last opened or played in any.
//
// attempts/copies.stet chooses between the shared copy and the tab's own.
import json
import page
import storage
import ./attempts/attempt { Attempt }
import ./attempts/copies { Copies, SharedCopy }
import ./attempts/kept { KeptGame }
import ./cones/cone { Choice }

const prefix = "kept/"
const open_name = "open"
const latest_surprise_name = "latest surprise"

// Each game that this tab left open while its cone's key held something else, or nothing.
var unshared = Map<Choice, KeptGame>()

// The seed of the latest surprise, if storage wouldn't take it.
var unsaved_seed: Int? = none

// This goes up whenever a kept game may have changed, in this tab or in another.
pub var revision = 0
live other_tabs = storage.watch(prefix, on.outside_change: @revision += 1)

fn name_of(choice: Choice) -> Text {
  match choice {
    :level(index) => "level {index + 1}"
    :special(day) => "special {day}"
    :surprise(seed) => "surprise {seed}"
  }
}

pub fn find(choice: Choice) -> KeptGame? { copies_of(choice, read(:session, open_name)).latest() }

pub fn moves_in(choice: Choice) -> Int { find(choice)?.moves_in() else 0 }

// The cone that was open before the page loaded, unless it had been won, and its kept game.
pub fn left_open() -> (Choice, KeptGame?)? {
  text = try (read(:session, open_name) else read(:local, open_name))
  open = try json.try_decode<KeptGame>(text)
  if open.is_won() { return none }
  (open.choice, copies_of(open.choice, text).latest())
}

// `open_text` is what an "open" key holds, which may be another cone's game.
fn copies_of(choice: Choice, open_text: Str?) -> Copies {
  Copies { shared: shared_copy(choice), own: @unshared.get(choice) else decode(open_text, choice) }
}

fn shared_copy(choice: Choice) -> SharedCopy {
  text = read(:local, name_of(choice)) else return :missing
  if decode(text, choice) is some(kept) { :saved(kept) } else { :unreadable }
}

fn decode(text: Str?, choice: Choice) -> KeptGame? {
  kept = try json.try_decode<KeptGame>(try text)
  if kept.choice == choice { kept } else { none }
}

// Saves the game as the latest that there is on its cone.
pub fn keep(attempt: Attempt) {
  kept = KeptGame(attempt)
  share(kept)
  leave_open(kept)
}

// Marks the cone's game as helped, which may be a later one than this attempt.
pub fn keep_help(attempt: Attempt) {
  found = copies_of(attempt.cone.choice, read(:session, open_name))
  share(found.shared_after_help(attempt))
  leave_open(found.own_after_help(attempt))
}

fn share(kept: KeptGame) { store(:local, name_of(kept.choice), json.encode(kept)) }

// Makes this the tab's own copy, and the game that's open, both for this tab and for any new one.
pub fn leave_open(kept: KeptGame) {
  // It never touches what's saved under a cone's name.
  claim before store(_, name) { name == open_name }

  text = json.encode(kept)
  is_shared = read(:local, name_of(kept.choice)) == text
  if is_shared { _ = @unshared.swap_remove(kept.choice) } else { @unshared[kept.choice] = kept }
  store(:session, open_name, text)
  store(:local, open_name, text)
}

pub fn set_latest_surprise(seed: Int) {
  store(:local, latest_surprise_name, "{seed}")
  @unsaved_seed = if read(:local, latest_surprise_name) == "{seed}" { none } else { seed }
}

fn latest_surprise() -> Choice? {
  seed = if read(:local, latest_surprise_name) is some(text) {
    text.to_int()
  } else {
    @unsaved_seed
  }

  :surprise(try seed)
}

pub fn unfinished_surprise() -> Choice? {
  choice = try latest_surprise()
  if find(choice) is some(kept) and kept.is_won() { none } else { choice }
}

// Drops the games that the menu no longer leads to.
pub fn tidy(todays_special: Choice) {
  latest = latest_surprise().map(name_of)
  for key in Storage.keys(:local) {
    name = key.strip_prefix(prefix) else continue
    is_earlier = name.starts_with("special ") and name < name_of(todays_special)
    is_replaced = name.starts_with("surprise ") and name != latest
    if is_earlier or is_replaced { store(:local, name, none) }
  }
}

fn read(area: page.StorageArea, name: Str) -> Text? { Storage.get(area, prefix + name) }

// If this fails, it drops the older text too, which would otherwise come back in place of the new.
fn store(area: page.StorageArea, name: Str, text: Str?) {
  // No game is ever saved over the scores, and none is dropped along with them.
  claim before Storage.set(_, changed) { changed.starts_with("kept/") }

  @revision += 1
  key = prefix + name
  is_stored = Storage.get(area, key) == text or Storage.set(area, key, text)
  if not is_stored { _ = Storage.set(area, key, none) }
}
