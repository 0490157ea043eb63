import test_tabs { BrowserTab, becomes_true, css, open_tab, role, wait }
import ./menu/shift { Shift }
import ./solver/search { solve }
import ./words { letter }

// Nothing in the tests depends on smooth drawing, and each frame costs time.
pub fn open_game() -> BrowserTab {
  tab = open_tab("/")
  tab.set_frame_rate(4)
  tab
}

pub fn reload(tab: BrowserTab) {
  tab.reload()
  tab.set_frame_rate(4)
}

// Clicks through moves such as "C B/", where a slash shaves the side that was just turned to.
pub fn play(tab: BrowserTab, moves: Str) {
  for move in moves.words() {
    tab.click("Turn to {move[..1]}")
    if move.ends_with("/") { tab.click("Shave {move[..1]}") }
  }
}

pub fn said(tab: BrowserTab) -> Text { tab.texts(css(".controls [role=status]")).join("") }

pub const looking_back = "The chef is looking back for the mistake…"

// Waits for the Rewind that has just been asked for, and returns its words.
pub fn rewound(tab: BrowserTab) -> Text {
  expect said(tab) == looking_back and becomes_true(10s, () => said(tab) != looking_back)
  said(tab)
}

pub fn moves_and_par(tab: BrowserTab) -> List<Text> { tab.texts(css(".score dd")) }

pub fn moves_made(tab: BrowserTab) -> Text { moves_and_par(tab)[0] }

pub fn is_helped(tab: BrowserTab) -> Bool { tab.is_visible("Helped") }

pub fn at_knife(tab: BrowserTab) -> Text { tab.texts(css(".column:has(.knife) .head b")).join("") }

pub fn served(tab: BrowserTab) -> List<Text> { tab.texts(css(".ticket.served h3")) }

// The result card's heading, if there's a card.
pub fn card(tab: BrowserTab) -> Text? { tab.texts(css(".result h3")).first() }

// A fresh win's card takes no press at first.
pub fn click_on_card(tab: BrowserTab, button: Str) {
  wait(1s)
  tab.click(css(".result button", text: button))
}

pub fn can_shave(tab: BrowserTab) -> Bool { tab.count(css(".foot.shave")) == 1 }

pub fn choose(tab: BrowserTab, dish: Str) {
  tab.click("Menu")
  tab.click(css(".dish", showing: dish))
}

pub fn win_a_surprise(tab: BrowserTab) {
  choose(tab, "Chef's surprise")
  seed = tab.stored(:local, "kept/latest surprise")?.to_int() else panic("It has been dealt.")
  :plan(steps) = solve(Shift(:surprise(seed)).start, 1000) else panic("It can be won.")
  for step in steps {
    tab.press(if step is :turn(side) { letter(side).lower_ascii() } else { "s" })
  }
}

pub fn title(tab: BrowserTab) -> Text { tab.texts(css("main h2")).join("") }

// A hidden tab draws no frames, so hours pass quickly.
pub fn leave_for(tab: BrowserTab, time: Duration) {
  tab.hide()
  wait(time)
  tab.show()
}
