import random
import test_tabs { BrowserTab, TestColor, css, open_tab, wait }
import ../cones/cone { Cone }
import ../cones/levels { levels }
import ../draw/map { Column }
import ../draw/paint { Box }
import ../helpers {
  at_knife, choose, hue_of, key_for, level_name, moves_and_par, open_game, orders, play,
}

with test_tabs

// The brightest of several points down a box, since any one could be on a grill mark.
fn color_in(tab: BrowserTab, box: Box) -> TestColor {
  colors = [0.38, 0.5, 0.62].map(
    down => tab.color_at(css("#map"), box.center_x(), box.y + box.height * down)
  )
  colors.max_by(color => color.r + color.g + color.b) else TestColor {}
}

fn tint_of(pip: TestColor) -> Str {
  if max(pip.r, pip.g) <= 200 or pip.a < 128 { return "dark" }
  if pip.g > pip.r { return "green" }
  if pip.b > 128 { "pale" } else if pip.g > 128 { "orange" } else { "red" }
}

// The stage that a gauge shows, as it's written in the levels. Its pips are read from the bottom.
fn stage_on(tab: BrowserTab, canvas: Str, gauge: Box) -> Text {
  pips = [0.83, 0.5, 0.17].map(
    down => tint_of(tab.color_at(canvas, gauge.center_x(), gauge.y + gauge.height * down))
  )

  match pips.join(" ") {
    "dark dark dark" => ""
    "pale dark dark" => "1"
    "green green dark" => "2"
    "orange orange orange" => "3"
    "red red red" => "4"
    else => "({pips.join(" ")})"
  }
}

// Where the map puts a side of a level. A test below checks these places against the buttons.
fn column_of(tab: BrowserTab, side: Size, level: Size = 0) -> Column {
  size = tab.bounding_box(css("#map"))
  map = Box { x: 0.0, y: 0.0, width: size.width, height: size.height }
  Column(map, Cone(:level(level)).start.spit, side)
}

fn ring_count(level: Size) -> Size { levels[level].sides[0].words().list().size }

// Reads one side back from the canvas's pixels, in the levels' notation.
fn drawn_side(tab: BrowserTab, side: Size, level: Size = 0) -> Text {
  column = column_of(tab, side, level: level)
  stacks = List.filled_by(ring_count(level), ring => {
    layers = List.filled_by(4, layer => hue_of(color_in(tab, column.piece(ring, layer))))
    "{layers.join("")}{stage_on(tab, css("#map"), column.gauge(ring))}"
  })

  stacks.join(" ")
}

fn open_level(level: Size) -> BrowserTab {
  tab = open_game()
  choose(tab, level_name(level))
  wait(1s)
  tab
}

test "the map draws every layer, and how far each exposed piece has cooked" {
  set_time_limit(120s)
  tab = open_level(0)
  expect drawn_side(tab, 1) == "mopm1 mmp1 omm1 pm1"
  expect drawn_side(tab, 2) == "momm2 pmmp2 mom2 mm2"
  play(tab, "C/")
  wait(1s)
  expect drawn_side(tab, 2) == "mom pmm mom2 mm2"
  expect drawn_side(tab, 4) == "mpmo2 ommm2 mopm2 mp2"
}

test "every level's map, next cuts and tickets read back as the level is written" {
  set_time_limit(120s)
  level = each(0..levels.size)
  tab = open_level(level)
  for side, written in levels[level].sides {
    expect drawn_side(tab, side, level: level) == written
    depths = written.words().list().map(stack => stack.bytes.count(letter => not letter.is_digit()))
    radius = depths.max() else 0
    expect outlined_rings(tab, side, radius - 1, level: level)
      == depths.map(depth => depth == radius)
    expect has_line_after(tab, side, radius - 1, level: level)
  }

  tickets = orders(tab).map(ticket => ticket.words().list().map(word => word[..1]).join(""))
  expect tickets.join(" ") == levels[level].orders
  expect moves_and_par(tab) == ["0", "{levels[level].par}"]
}

test "a gauge tells crisp from done, and burnt from crisp" {
  set_time_limit(120s)
  tab = open_level(0)
  play(tab, "E")
  wait(1s)
  expect drawn_side(tab, 1) == "mopm2 mmp2 omm2 pm2"
  expect drawn_side(tab, 2) == "momm3 pmmp3 mom3 mm3"
  play(tab, "A")
  wait(1s)
  column = column_of(tab, 2)
  for ring, layer in [3, 3, 2, 1] {
    expect stage_on(tab, css("#map"), column.gauge(ring)) == "4"

    // A burnt piece is black between its markings.
    piece = column.piece(ring, layer)
    expect hue_of(tab.color_at(css("#map"), piece.center_x(), piece.y + piece.height * 0.1)) == ""
  }
}

test "the key under the map shows each stage's gauge beside its name" {
  tab = open_game()
  expect tab.texts(css(".key li")) == ["raw", "seared", "done", "crisp (still done)", "burnt"]
  gauges = List.filled_by(5, i => {
    canvas = css(".key li:nth-child({i + 1}) canvas")
    size = tab.bounding_box(canvas)
    stage_on(tab, canvas, Box { x: 0.0, y: 0.0, width: size.width, height: size.height })
  })

  expect gauges == ["", "1", "2", "3", "4"]
}

// Where an element lies over the map, in the map's own pixels.
fn place_of(tab: BrowserTab, selector: Str) -> Box {
  (map, box) = (tab.bounding_box(css("#map")), tab.bounding_box(css(selector)))
  Box { x: box.x - map.x, y: box.y - map.y, width: box.width, height: box.height }
}

fn expect_tidy_columns(tab: BrowserTab, level: Size) {
  head = place_of(tab, ".column:last-child .head")
  foot = place_of(tab, ".column:last-child .foot")
  for side in 0..levels[level].sides.size {
    column = column_of(tab, side, level: level)
    button = place_of(tab, ".column:nth-of-type({side + 1})")
    var above = head.bottom()
    for ring in 0..ring_count(level) {
      var left = button.x
      for box in List.filled_by(4, layer => column.piece(ring, layer)) + [column.gauge(ring)] {
        expect left <= box.x and box.right() <= button.right() and box.width >= 3.0
        expect above <= box.y and box.bottom() <= foot.y and box.height >= 20.0
        left = box.right()
      }

      above = column.piece(ring, 0).bottom()
    }
  }
}

// These levels have three, four and five rings, and five and seven sides.
test "each side's rings are stacked in order under its button, clear of the words" {
  set_time_limit(120s)
  level = each(1, 7, 8, 11)
  tab = open_level(level)
  for (width, height) in [(1280, 800), (360, 800), (800, 380)] {
    tab.resize(width, height)
    expect_tidy_columns(tab, level)
  }
}

// Side C has a ring of the greatest depth, so its line is as far out as any can be.
test "a gauge is clear of the dashed line, however narrow the column" {
  set_time_limit(120s)
  tab = open_level(11)
  tab.resize(each(320, 360, 701), 800)
  wait(1s)
  gauge = column_of(tab, 2, level: 11).gauge(1)
  has_line = List.filled_by(6, back => {
    colors = List.filled_by(
      9,
      down => tab.color_at(css("#map"), gauge.x - 1.0 - F64(back), gauge.y + F64(down)),
    )
    colors.any(color => color.b > 50)
  })

  expect not has_line[..2].has(true) and has_line[2..].has(true)
}

// What the foot of each side's card shows: k for the knife's steel, f for flames, or a dot.
fn drawn_places(tab: BrowserTab) -> Text {
  wait(2s)
  marks = List.filled_by(tab.count(css(".column")), side => {
    button = place_of(tab, ".column:nth-of-type({side + 1})")
    color = tab.color_at(css("#map"), button.center_x(), button.bottom() - 6.0)
    if color.r > 128 { "f" } else if color.b > color.r { "k" } else { "." }
  })

  marks.join("")
}

test "the flames are drawn on the two sides opposite the knife, wherever it is" {
  set_time_limit(120s)
  tab = open_level(0)
  expect drawn_places(tab) == "k.ff."
  for (side, places) in [("B", ".k.ff"), ("C", "f.k.f"), ("D", "ff.k."), ("E", ".ff.k")] {
    play(tab, side)
    expect drawn_places(tab) == places
    tab.click("Undo")
  }

  choose(tab, "12. Last orders")
  expect drawn_places(tab) == "k..ff.."
  play(tab, "D")
  expect drawn_places(tab) == "f..k..f"
  expect tab.texts(css(".column:has(.grill) .head b")) == ["A", "G"]
}

test "each side says what turning to it would cook or burn" {
  tab = open_tab("/")
  expect tab.texts(css(".foot small")) == ["cooks D E", "cooks A E", "cooks A B", "cooks B C"]
  expect tab.count(css(".risky")) == 0
  tab.click("Turn to E")
  expect tab.texts(css(".foot small")) == ["burns C", "cooks D E", "cooks A E", "cooks A B"]
  expect tab.texts(css(".column:has(.risky) .head b")) == ["A"]
  expect tab.texts(css(".column:has(.grill) .head b")) == ["B", "C"]
  expect at_knife(tab) == "E"
}

test "a side is described for someone who can't see the map" {
  tab = open_tab("/")
  expect tab.attribute("Turn to B", "aria-description")
    == "This turn cooks D E. Cut: meat. Rings: "
      + "seared meat over pepper over onion over meat; seared pepper over meat over meat; "
      + "seared meat over meat over onion; seared meat over pepper."
}

// All that a screen reader says of a button. Its label takes the place of the words inside it.
fn read_out(tab: BrowserTab, button: Str) -> Text {
  "{tab.name_of(button)} {tab.attribute(button, "aria-description") else ""}"
}

test "someone who can't see the map is warned of a turn that would burn" {
  tab = open_game()
  play(tab, "E")
  expect read_out(tab, "Turn to A").contains("burns C")
}

test "whatever a side's button shows is read out too, all through a game" {
  set_time_limit(120s)
  level = each(3, 11)
  tab = open_level(level)
  side_count = levels[level].sides.size
  var rng = random.new(level), all_shown = ""
  for _ in 0..12 {
    for side in 1..=side_count {
      button = ".column:nth-of-type({side})"
      heard = read_out(tab, css(button)).lower_ascii()
      for phrase in tab.texts(css("{button} :not(:has(*))")) {
        expect heard.contains(phrase.lower_ascii())
        all_shown.add("{phrase} ")
      }
    }

    is_lost = tab.count(css(".lost")) > 0
    tab.press(if is_lost { "z" } else { key_for(:turn(rng.below(side_count))) })
  }

  for word in ["burns", "cooks", "grill", "knife", "Shave"] { expect all_shown.contains(word) }
}

// Which rings of a side have a pale outline round the given layer.
fn outlined_rings(tab: BrowserTab, side: Size, layer: Size, level: Size = 0) -> List<Bool> {
  column = column_of(tab, side, level: level)
  List.filled_by(ring_count(level), ring => {
    box = column.piece(ring, layer)
    color = tab.color_at(css("#map"), box.center_x(), box.y)
    color.g > 225 and color.b > 200
  })
}

test "the map outlines the pieces that the next cut would take" {
  tab = open_tab("/")
  tab.set_frame_rate(4)
  wait(1s)
  expect outlined_rings(tab, 2, 3) == [true, true, false, false]
  expect outlined_rings(tab, 2, 2) == [false, false, false, false]
  tab.click("Turn to C")
  tab.click("Shave C")
  wait(1s)
  expect outlined_rings(tab, 2, 2) == [true, true, true, false]
}

// Whether a dashed line runs just outside the given layer, judged beside the bottom ring.
fn has_line_after(tab: BrowserTab, side: Size, layer: Size, level: Size = 0) -> Bool {
  (column, ring) = (column_of(tab, side, level: level), ring_count(level) - 1)
  box = column.piece(ring, layer)

  // The gap between two layers narrows with the column, and the line is a pixel past its middle.
  x = (box.right() + column.piece(ring, layer + 1).x) / 2.0 + 1.0
  colors = List.filled_by(9, down => tab.color_at(css("#map"), x, box.y + F64(down)))
  colors.any(color => color.b > 80)
}

test "the dashed line moves in by a layer when a side is shaved" {
  tab = open_tab("/")
  tab.set_frame_rate(4)
  wait(1s)
  expect has_line_after(tab, 2, 3) and not has_line_after(tab, 2, 2)
  tab.click("Turn to C")
  tab.click("Shave C")
  wait(1s)
  expect has_line_after(tab, 2, 2) and not has_line_after(tab, 2, 3)
}
