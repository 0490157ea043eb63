// The games that the browser keeps. Each cone has its own key, so that tabs on different cones
// can't overwrite each other, and damage to one game spares the rest.
import json
import page
import storage
import ./attempts/attempt { Attempt }
import ./attempts/kept { KeptGame, after_help, latest_of }
import ./cones/cone { Choice }

const prefix = "kept/"
const open_name = "open"
const latest_surprise_name = "latest surprise"

// This tab's copy of whatever storage wouldn't take, or doesn't have. It lasts until the page is
// left.
var unsaved = Map<Text, Text>()

// This goes up whenever a kept game may have changed, in this tab or in another.
pub var revision = 0
live other_tabs = storage.watch(prefix, on.outside_change: @revision += 1)

fn name_of(choice: Choice) -> Text {
  match choice {
    :level(index) => "level {index + 1}"
    :special(day) => "special {day}"
    :surprise(seed) => "surprise {seed}"
  }
}

// Saves the game under its cone's name, as the latest there is.
pub fn keep(attempt: Attempt) {
  kept = KeptGame(attempt)
  share(kept)
  leave_open(kept)
}

// Marks the cone's game as helped, which may be a later one than this attempt.
pub fn keep_help(attempt: Attempt) {
  choice = attempt.cone.choice
  latest = after_help(attempt, find(choice))
  shared = decode(Storage.get(:local, prefix + name_of(choice)), choice)
  share(KeptGame { ..after_help(attempt, shared), is_stand_in: shared?.is_stand_in else true })

  // A reload still moves on from a win.
  leave_open(if attempt.game.status() == :won { KeptGame(attempt) } else { latest })
}

fn share(kept: KeptGame) { _ = store(:local, name_of(kept.choice), json.encode(kept)) }

// Makes this the tab's own copy, and the game that's open, both for this tab and for any new one.
pub fn leave_open(kept: KeptGame) {
  // It never touches what's saved under a cone's name.
  claim before store(_, name) { name == open_name }

  text = json.encode(kept)
  hold_unless_saved(name_of(kept.choice), text)
  _ = store(:session, open_name, text)
  _ = store(:local, open_name, text)
}

pub fn find(choice: Choice) -> KeptGame? {
  find_with(choice, Storage.get(:session, prefix + open_name))
}

// Another tab may have changed the game since this one did. If it's been dropped, this tab's own
// copy serves, which may be the one that it left open.
fn find_with(choice: Choice, open_text: Str?) -> KeptGame? {
  name = name_of(choice)
  own = decode(@unsaved.get(name), choice) else decode(open_text, choice)
  text = Storage.get(:local, prefix + name) else return own
  latest_of(try decode(text, choice), own)
}

pub fn moves_in(choice: Choice) -> Int { find(choice)?.moves_in() else 0 }

fn decode(text: Str?, choice: Choice) -> KeptGame? {
  kept = try json.try_decode<KeptGame>(try text)
  if kept.choice == choice { kept } else { none }
}

// The cone that was open before the page loaded, unless it had been won, and its kept game.
pub fn left_open() -> (Choice, KeptGame?)? {
  key = prefix + open_name
  text = try (Storage.get(:session, key) else Storage.get(:local, key))
  open = try json.try_decode<KeptGame>(text)
  if open.is_won() { return none }
  (open.choice, find_with(open.choice, text))
}

pub fn set_latest_surprise(seed: Int) {
  _ = store(:local, latest_surprise_name, "{seed}")
  hold_unless_saved(latest_surprise_name, "{seed}")
}

fn latest_surprise() -> Choice? { :surprise(try (try read(latest_surprise_name)).to_int()) }

pub fn unfinished_surprise() -> Choice? {
  choice = try latest_surprise()
  if find(choice) is some(kept) and kept.is_won() { none } else { choice }
}

// Drops the games that the menu no longer leads to.
pub fn tidy(todays_special: Choice) {
  latest = latest_surprise().map(name_of)
  for key in Storage.keys(:local) {
    name = key.strip_prefix(prefix) else continue
    is_earlier = name.starts_with("special ") and name < name_of(todays_special)
    is_replaced = name.starts_with("surprise ") and name != latest
    if is_earlier or is_replaced { _ = store(:local, name, none) }
  }
}

fn read(name: Str) -> Text? { Storage.get(:local, prefix + name) else @unsaved.get(name) }

fn hold_unless_saved(name: Str, text: Str) {
  is_saved = Storage.get(:local, prefix + name) == text
  if is_saved { _ = @unsaved.swap_remove(name) } else { @unsaved[name] = text }
}

// If this fails, it drops the older text too, which would otherwise come back in place of the new.
fn store(area: page.StorageArea, name: Str, text: Str?) -> Bool {
  // No game is ever saved over the scores, and none is dropped along with them.
  claim before Storage.set(_, changed) { changed.starts_with("kept/") }

  @revision += 1
  key = prefix + name
  if Storage.get(area, key) == text or Storage.set(area, key, text) { return true }
  _ = Storage.set(area, key, none)
  false
}
