import test_tabs { BrowserTab, TestColor, css, open_tab, wait }
import ../draw/map { Column }
import ../draw/paint { Box }
import ../rules/notation { read_game }

with test_tabs

// The ingredient's letter, judged by hue alone, or nothing where only the dark card shows.
fn hue_of(color: TestColor) -> Str {
  if max(color.r, color.g) < 112 { return "" }
  if color.g > color.r { "p" } else if color.b > color.g + 10 { "o" } else { "m" }
}

// The brightest of several points down a box, since any one could be on a grill mark.
fn color_in(tab: BrowserTab, box: Box) -> TestColor {
  colors = [0.38, 0.5, 0.62].map(
    down => tab.color_at(css("#map"), box.center_x(), box.y + box.height * down)
  )
  colors.max_by(color => color.r + color.g + color.b) else TestColor {}
}

fn lit_pips(tab: BrowserTab, gauge: Box) -> Int {
  colors = [0.17, 0.5, 0.83].map(
    down => tab.color_at(css("#map"), gauge.center_x(), gauge.y + gauge.height * down)
  )
  colors.count(color => max(color.r, color.g) > 200)
}

fn column_of(tab: BrowserTab, side: Size) -> Column {
  size = tab.bounding_box(css("#map"))
  map = Box { x: 0.0, y: 0.0, width: size.width, height: size.height }
  Column(map, read_game(["- - - -"; 5], "").spit, side)
}

// Reads one side of the first level back from the canvas's pixels, in the levels' notation.
fn drawn_side(tab: BrowserTab, side: Size) -> Text {
  wait(1s)
  column = column_of(tab, side)
  stacks = List.filled_by(4, ring => {
    layers = List.filled_by(4, layer => hue_of(color_in(tab, column.piece(ring, layer))))
    "{layers.join("")}{lit_pips(tab, column.gauge(ring))}"
  })

  stacks.join(" ")
}

test "the map draws every layer, and how far each exposed piece has cooked" {
  set_time_limit(120s)
  tab = open_tab("/")
  tab.set_frame_rate(4)
  expect drawn_side(tab, 1) == "mopm1 mmp1 omm1 pm1"
  expect drawn_side(tab, 2) == "momm2 pmmp2 mom2 mm2"
  tab.click("Turn to C")
  tab.click("Shave C")
  expect drawn_side(tab, 2) == "mom0 pmm0 mom2 mm2"
  expect drawn_side(tab, 4) == "mpmo2 ommm2 mopm2 mp2"
}

test "each side says what turning to it would cook or burn" {
  tab = open_tab("/")
  expect tab.texts(css(".foot small")) == ["cooks D E", "cooks A E", "cooks A B", "cooks B C"]
  expect tab.count(css(".risky")) == 0
  tab.click("Turn to E")
  expect tab.texts(css(".foot small")) == ["burns C", "cooks D E", "cooks A E", "cooks A B"]
  expect tab.texts(css(".column:has(.risky) .head b")) == ["A"]
  expect tab.texts(css(".column:has(.grill) .head b")) == ["B", "C"]
  expect tab.texts(css(".column:has(.knife) .head b")) == ["E"]
}

test "a side is described for someone who can't see the map" {
  tab = open_tab("/")
  expect tab.attribute("Turn to B", "aria-description")
    == "Cut: meat. Rings: "
      + "seared meat over pepper over onion over meat; seared pepper over meat over meat; "
      + "seared meat over meat over onion; seared meat over pepper."
}

// Which rings of a side have a pale outline round the given layer.
fn outlined_rings(tab: BrowserTab, side: Size, layer: Size) -> List<Bool> {
  column = column_of(tab, side)
  List.filled_by(4, ring => {
    box = column.piece(ring, layer)
    color = tab.color_at(css("#map"), box.center_x(), box.y)
    color.g > 225 and color.b > 200
  })
}

test "the map outlines the pieces that the next cut would take" {
  tab = open_tab("/")
  tab.set_frame_rate(4)
  wait(1s)
  expect outlined_rings(tab, 2, 3) == [true, true, false, false]
  expect outlined_rings(tab, 2, 2) == [false, false, false, false]
  tab.click("Turn to C")
  tab.click("Shave C")
  wait(1s)
  expect outlined_rings(tab, 2, 2) == [true, true, true, false]
}

// Whether a dashed line runs just outside the given layer, judged beside the bottom ring.
fn has_line_after(tab: BrowserTab, side: Size, layer: Size) -> Bool {
  box = column_of(tab, side).piece(3, layer)
  colors =
    List.filled_by(9, down => tab.color_at(css("#map"), box.right() + 2.3, box.y + F64(down)))
  colors.any(color => color.b > 80)
}

test "the dashed line moves in by a layer when a side is shaved" {
  tab = open_tab("/")
  tab.set_frame_rate(4)
  wait(1s)
  expect has_line_after(tab, 2, 3) and not has_line_after(tab, 2, 2)
  tab.click("Turn to C")
  tab.click("Shave C")
  wait(1s)
  expect has_line_after(tab, 2, 2) and not has_line_after(tab, 2, 3)
}
