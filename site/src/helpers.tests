// What the page's tests share: first the ways to act on a tab, and then the ways to read it.
import test_tabs { BrowserTab, TestColor, becomes_true, css, open_tab, wait }
import ./words { describe_column, letter }
import ./cones/cone { Cone }
import ./cones/levels { levels }
import ./rules/game { Game, Step }
import ./solver/search { solve }

// Nothing in the tests depends on smooth drawing, and each frame costs time.
pub fn open_game() -> BrowserTab {
  tab = open_tab("/")
  tab.set_frame_rate(4)
  tab
}

pub fn reload(tab: BrowserTab) {
  tab.reload()
  tab.set_frame_rate(4)
}

// A hidden tab draws no frames, so hours pass quickly.
pub fn leave_for(tab: BrowserTab, time: Duration) {
  tab.hide()
  wait(time)
  tab.show()
}

// Clicks through moves such as "C B/", where a slash shaves the side that was just turned to.
pub fn play(tab: BrowserTab, moves: Str) {
  for move in moves.words() {
    tab.click("Turn to {move[..1]}")
    if move.ends_with("/") { tab.click("Shave {move[..1]}") }
  }
}

pub fn key_for(step: Step) -> Text {
  if step is :turn(side) { letter(side).lower_ascii() } else { "s" }
}

pub fn choose(tab: BrowserTab, dish: Str) {
  tab.click("Menu")
  tab.click(css(".dish", showing: dish))
}

// What the menu and the heading call the level at this index.
pub fn level_name(index: Size) -> Text { "{index + 1}. {levels[index].name}" }

pub fn win_a_surprise(tab: BrowserTab) {
  choose(tab, "Chef's surprise")
  win_the_surprise(tab)
}

// Wins the latest surprise at par, from its start.
pub fn win_the_surprise(tab: BrowserTab) {
  seed = tab.stored(:local, "kept/latest surprise")?.to_int() else panic("It has been dealt.")
  :plan(steps) = solve(Cone(:surprise(seed)).start, 1000) else panic("It can be won.")
  for step in steps { tab.press(key_for(step)) }
}

// A fresh win's card takes no press at first.
pub fn click_on_card(tab: BrowserTab, button: Str) {
  wait(1s)
  tab.click(css(".result button", text: button))
}

pub const looking_back = "The chef is looking back for the mistake…"

// Waits for the Rewind that has just been asked for, and returns its words.
pub fn rewound(tab: BrowserTab) -> Text {
  expect said(tab) == looking_back and becomes_true(10s, () => said(tab) != looking_back)
  said(tab)
}

pub fn rewind_by_button(tab: BrowserTab) -> Text {
  tab.click(css(".controls button", text: "Rewind"))
  rewound(tab)
}

pub fn said(tab: BrowserTab) -> Text { tab.texts(css(".controls [role=status]")).join("") }

pub fn title(tab: BrowserTab) -> Text { tab.texts(css("main h2")).join("") }

pub fn moves_and_par(tab: BrowserTab) -> List<Text> { tab.texts(css(".score dd")) }

pub fn moves_made(tab: BrowserTab) -> Text { moves_and_par(tab)[0] }

pub fn is_helped(tab: BrowserTab) -> Bool { tab.is_visible("Helped") }

pub fn orders(tab: BrowserTab) -> List<Text> { tab.texts(css(".ticket ol")) }

pub fn served(tab: BrowserTab) -> List<Text> { tab.texts(css(".ticket.served h3")) }

pub fn at_knife(tab: BrowserTab) -> Text { tab.texts(css(".column:has(.knife) .head b")).join("") }

pub fn can_shave(tab: BrowserTab) -> Bool {
  offer = css(".foot.shave")
  if tab.count(offer) == 0 { return false }
  expect tab.count(offer) == 1 and tab.texts(offer) == ["Shave"]
  true
}

// Each side, as it's described to a screen reader.
pub fn sides(tab: BrowserTab) -> List<Text?> {
  List.filled_by(
    tab.count(css(".column")),
    i => tab.attribute(css(".column:nth-of-type({i + 1})"), "aria-description"),
  )
}

pub fn expect_shown(tab: BrowserTab, game: Game) {
  expect moves_made(tab) == "{game.moves}" and served(tab).size == game.plates.size
  expect at_knife(tab) == letter(game.spit.facing)
  expect sides(tab) == List.filled_by(game.spit.sides.size, i => some(describe_column(game, i)))
}

// The result card's heading, if there's a card.
pub fn card(tab: BrowserTab) -> Text? { tab.texts(css(".result h3")).first() }

pub fn has_hat_on_card(tab: BrowserTab) -> Bool { tab.count(css(".result .hat")) == 1 }

pub fn rating(tab: BrowserTab, within: Str) -> Text { tab.name_of(css("{within} .stars")) }

// What the open menu says under each level's name.
pub fn pars_and_bests(tab: BrowserTab) -> List<Text> { tab.texts(css(".levels small")) }

// Each marked dish of the open menu, by its name and its mark.
pub fn marks(tab: BrowserTab) -> List<Text> {
  tab.texts(css(".dish:has(.progress) :is(b, .progress)"))
}

// Opens the menu to see which dishes have a hat, and closes it.
pub fn hats_in_menu(tab: BrowserTab) -> List<Text> {
  tab.click("Menu")
  dishes = tab.texts(css(".dish:has(.hat) b"))
  tab.click("Close")
  dishes
}

// The ingredient's letter, judged by hue alone, or nothing where only the dark card shows.
pub fn hue_of(color: TestColor) -> Str {
  if max(color.r, color.g) < 112 { return "" }
  if color.g > color.r { "p" } else if color.b > color.g + 10 { "o" } else { "m" }
}
