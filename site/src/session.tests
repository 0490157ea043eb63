import json
import random
import test_tabs { BrowserTab }
import ./helpers {
  choose, expect_shown, is_helped, key_for, level_name, open_game, reload, rewound, title,
}
import ./attempts/rewind { best_finish }
import ./awards/hats { Hats }
import ./cones/levels { levels }
import ./solver/search { solve }

with test_tabs

// The model is a plain list of the games so far. A key for a step that's refused changes nothing.
test "the page keeps to the rules through any mix of keys, Undo and Start over" {
  set_time_limit(120s)
  level = each(0, 11)
  tab = open_game()
  choose(tab, level_name(level))
  var rng = random.new(level), games: List<Game> = [Cone(:level(level)).start]
  var before_start_over: List<Game>? = none
  for _ in 0..80 {
    latest = copy games[games.size - 1]
    key = ["a", "b", "c", "d", "e", "f", "g", "s", "s", "s", "z", "z", "z", "z", "r"][rng.below(15)]
    tab.press(key)
    match key {
      "z" => games = before_start_over.take() else games[..max(games.size - 1, 1)]
      "r" => {
        if latest.moves > 0 { before_start_over = games }
        games.truncate(1)
      }
      else => {
        side = Size(key[0] - 'a')
        step = if key == "s" or side == latest.spit.facing { Step.shave } else { :turn(side) }
        if latest.played(step) is some(next) {
          games.push(next)
          before_start_over = none
        }
      }
    }

    expect_shown(tab, games[games.size - 1])
    expect tab.is_disabled("Undo") == (games.size == 1 and before_start_over is none)
  }
}

// What one tab should show. `games` runs from the level's start to the game on the screen.
data Screen {
  level: Size,
  games: List<Game>,
  is_helped: Bool = false,
  taken_back: List<Game>? = none,
  was_taken_back_helped: Bool = false,
}

fn Screen.game(self) -> Game { @games[@games.size - 1] }

// What the browser should hold for each level.
data Browser {
  unfinished: Map<Size, Screen> = Map(),
  best: Map<Size, Int> = Map(),
  hats: Set<Size> = Set(),
}

fn Browser.open(self, level: Size) -> Screen {
  @unfinished.get(level) else Screen { level, games: [Cone(:level(level)).start] }
}

fn Browser.change(edit self, edit screen: Screen, take games: List<Game>) {
  screen = Screen { ..screen, games, taken_back: none }
  if screen.game().status() == :won {
    _ = @unfinished.swap_remove(screen.level)
  } else {
    @unfinished[screen.level] = screen
  }
}

fn Browser.record_win(edit self, screen: Screen) {
  (level, moves) = (screen.level, screen.game().moves)
  @best[level] = min(moves, @best.get(level) else moves)
  if moves == levels[level].par and not screen.is_helped { _ = @hats.add(level) }
}

// Help changes no step of an unfinished game, whichever tab left it.
fn Browser.help(edit self, edit screen: Screen) {
  screen.is_helped = true
  kept = @unfinished.get(screen.level) else screen
  @unfinished[screen.level] = Screen { ..kept, is_helped: true, taken_back: none }
}

fn Browser.has_later_game(self, screen: Screen) -> Bool {
  kept = @unfinished.get(screen.level) else return false
  kept.games != screen.games or kept.is_helped != screen.is_helped
}

fn take_step(tab: BrowserTab, step: Step, edit screen: Screen, edit browser: Browser) {
  next = screen.game().played(step) else return
  tab.press(key_for(step))
  games = screen.games + [next]
  browser.change(edit screen, games)
  if next.status() == :won { browser.record_win(screen) }
}

type Deed = turn | shave | win | undo | start_over | rewind | hint | pick | reload

fn carry_out(
  tab: BrowserTab,
  deed: Deed,
  number: Size,
  edit screen: Screen,
  edit browser: Browser,
) {
  games = copy screen.games
  is_won = screen.game().status() == :won
  match deed {
    :turn => take_step(tab, :turn(number), edit screen, edit browser)
    :shave => take_step(tab, :shave, edit screen, edit browser)
    :win => if solve(screen.game(), 200) is :plan(steps) {
      for step in steps { take_step(tab, step, edit screen, edit browser) }
    }
    :undo => {
      tab.press("z")
      if screen.taken_back is not none and screen.was_taken_back_helped { screen.is_helped = true }
      earlier = screen.taken_back.take() else games[..games.size - 1]
      if not earlier.is_empty() { browser.change(edit screen, earlier) }
    }
    :start_over => {
      tab.press("r")
      if games.size == 1 { return }
      screen.was_taken_back_helped = screen.is_helped
      if is_won { screen.is_helped = false }
      browser.change(edit screen, games[..1])
      screen.taken_back = games
    }
    :rewind => {
      tab.press("backspace")
      par = levels[screen.level].par
      if games.size == 1 or is_won and screen.game().moves == par { return }
      _ = rewound(tab)
      browser.help(edit screen)
      is_lost = best_finish(screen.game()) is none
      latest = games.find_last_where(
        game => best_finish(game) is some(moves) and (is_lost or moves == par)
      ) else panic("A level can be won at par.")
      if latest == games.size - 1 { return }
      browser.change(edit screen, games[..latest + 1])
      screen.taken_back = games
      screen.was_taken_back_helped = true
    }
    :hint => {
      tab.press("h")
      if screen.game().status() == :cooking { browser.help(edit screen) }
    }
    :pick => {
      level = number % 2
      choose(tab, level_name(level))
      if level == screen.level and not is_won and not browser.has_later_game(screen) { return }
      screen = browser.open(level)
      browser.unfinished[level] = screen
    }
    :reload => {
      reload(tab)
      var level = screen.level
      if is_won {
        level = 0
        while browser.best.has(level) { level += 1 }
      }

      screen = browser.open(level)
    }
  }
}

// Each act has the tab that does it, and a number for a side or a level.
fn expect_as_modeled(acts: [(Size, Deed, Size)]) {
  tabs = [open_game(), open_game()]
  var browser = Browser {}
  var screens = [browser.open(0), browser.open(0)]
  for (who, deed, number) in acts {
    carry_out(tabs[who], deed, number, edit screens[who], edit browser)
    for i, tab in tabs {
      Screen { level, games, taken_back, .. } = screens[i]
      expect title(tab) == level_name(level)
      expect_shown(tab, screens[i].game())
      expect is_helped(tab) == screens[i].is_helped
      expect tab.is_disabled("Undo") == (games.size == 1 and taken_back is none)
    }

    saved = json.decode<Scores>(tabs[who].stored(:local, "scores") else `{"best":{}}`)
    expect saved.best
      == Map.of(browser.best.keys(), level => ("level {level + 1}", browser.best[level]))
    saved_hats = json.decode<Hats>(tabs[who].stored(:local, "hats") else `{"earned":[]}`)
    for level in 0..levels.size {
      expect saved_hats.has(:level(level)) == browser.hats.has(level)
    }
  }
}

test "two tabs keep to the rules for kept games, through any mix of play, help, the menu and reloads" {
  set_time_limit(120s)
  var rng = random.new(each(1, 2, 3))
  deeds = Deed.all[..] + [Deed.turn, :turn, :turn, :undo]
  expect_as_modeled(
    List.filled_by(60, _ => (rng.below(2), deeds[rng.below(deeds.size)], rng.below(5)))
  )
}

// The idle tab is at C, on course for par, or else at B, from which a Rewind moves it.
test "whatever an idle tab does, another's later game gives way only to a move" {
  set_time_limit(120s)
  idle_side = each(Size(2), 1)
  deed = Deed.all[each(0..Deed.all.size)]
  expect_as_modeled([
    (0, :turn, idle_side), (1, :turn, 2), (1, :shave, 0), (1, :turn, 3), (0, deed, 0),
    (0, :pick, 0), (1, :reload, 0),
  ])
}
