// The games that the browser keeps. Each cone has its own key, so that tabs on different cones
// can't overwrite each other, and damage to one game spares the rest.
import json
import page
import ./menu/attempt { Attempt }
import ./menu/kept { KeptGame }
import ./menu/shift { Choice }

const prefix = "kept/"

// What storage wouldn't take, which lasts until the page is left.
var unsaved = Map<Text, Text>()

fn name_of(choice: Choice) -> Text {
  match choice {
    :level(index) => "level {index + 1}"
    :special(day) => "special {day}"
    :surprise(seed) => "surprise {seed}"
  }
}

pub fn keep(attempt: Attempt) {
  write(name_of(attempt.shift.choice), json.encode(KeptGame(attempt)))
}

pub fn find(choice: Choice) -> KeptGame? { json.try_decode<KeptGame>(try read(name_of(choice))) }

fn read(name: Str) -> Text? { Storage.get(:local, prefix + name) else @unsaved.get(name) }

fn write(name: Str, text: Str) {
  if store(:local, name, text) { _ = @unsaved.swap_remove(name) } else { @unsaved[name] = text }
}

// If this fails, it drops the older text too, which would otherwise come back in place of the new.
fn store(area: page.StorageArea, name: Str, text: Str?) -> Bool {
  key = prefix + name
  if Storage.get(area, key) == text or Storage.set(area, key, text) { return true }
  _ = Storage.set(area, key, none)
  false
}
