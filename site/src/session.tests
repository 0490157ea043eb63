import random
import test_tabs { BrowserTab, css }
import ./helpers { choose, moves_and_par, open_game, served }
import ./menu/levels { levels }
import ./words { describe_column, letter }

with test_tabs

fn expect_shown(tab: BrowserTab, game: Game) {
  expect moves_and_par(tab)[0] == "{game.moves}" and served(tab).size == game.plates.size
  expect tab.texts(css(".column:has(.knife) .head b")) == [letter(game.spit.facing)]
  for i in 0..game.spit.sides.size {
    expect tab.attribute(css(".column:nth-of-type({i + 1})"), "aria-description")
      == describe_column(game, i)
  }
}

// The model is a plain list of the games so far. A key for a step that's refused changes nothing.
test "the page keeps to the rules through any mix of keys, Undo and Start over" {
  set_time_limit(120s)
  level = each(0, 11)
  tab = open_game()
  choose(tab, "{level + 1}. {levels[level].name}")
  var rng = random.new(level), games: List<Game> = [Shift(:level(level)).start]
  var before_start_over: List<Game>? = none
  for _ in 0..80 {
    latest = copy games[games.size - 1]
    key = ["a", "b", "c", "d", "e", "f", "g", "s", "s", "s", "z", "z", "z", "z", "r"][rng.below(15)]
    tab.press(key)
    match key {
      "z" => games = before_start_over.take() else games[..max(games.size - 1, 1)]
      "r" => {
        if latest.moves > 0 and latest.status() != :won { before_start_over = games }
        games.truncate(1)
      }
      else => {
        side = Size(key[0] - 'a')
        step = if key == "s" or side == latest.spit.facing { Step.shave } else { :turn(side) }
        if latest.played(step) is some(next) {
          games.push(next)
          before_start_over = none
        }
      }
    }

    expect_shown(tab, games[games.size - 1])
    expect tab.is_disabled("Undo") == (games.size == 1 and before_start_over is none)
  }
}
