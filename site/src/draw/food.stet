// How a piece looks on the map, on a ticket and in the key.
import browser
import math { tau }
import ../rules/piece { Ingredient, Piece, Stage }
import ./paint { Box, Pen, fill, fill_box, line, stroke, trace_box }

// An ingredient keeps its hue until it burns, so that it can always be matched with a ticket.
pub table color_of(ingredient: Ingredient, stage: Stage) -> Str {
  _       | :burnt  => "#241b18"
  :meat   | :raw    => "#e8836f"
  :meat   | :seared => "#db7350"
  :meat   | :done   => "#c4622d"
  :meat   | :crisp  => "#9c4a20"
  :pepper | :raw    => "#74cf63"
  :pepper | :seared => "#62bd4d"
  :pepper | :done   => "#55a338"
  :pepper | :crisp  => "#467f29"
  :onion  | :raw    => "#dcbcf0"
  :onion  | :seared => "#cda3e5"
  :onion  | :done   => "#b987d4"
  :onion  | :crisp  => "#9464a8"
}

table gauge_color(stage: Stage) -> Str {
  :raw or :seared => "#f3dfa2"
  :done           => "#5fe08a"
  :crisp          => "#ffa133"
  :burnt          => "#ff4d3d"
}

// Each ingredient has its own shape and markings too, for anyone who can't tell the hues apart.
pub fn draw_piece(pen: Pen, piece: Piece, box: Box) {
  trace_piece(pen, piece.ingredient, box)
  fill(pen, color_of(piece.ingredient, piece.stage))
  pen.save()
  pen.clip()
  match piece.ingredient {
    :meat => draw_marbling(pen, box)
    :pepper => draw_ribs(pen, box)
    :onion => draw_onion_rings(pen, box)
  }

  draw_grill_marks(pen, piece.stage, box)
  pen.restore()
  if piece.stage == :burnt {
    trace_piece(pen, piece.ingredient, box)
    stroke(pen, 2.0, gauge_color(:burnt))
  }
}

pub fn trace_piece(pen: Pen, ingredient: Ingredient, box: Box) {
  trace_box(pen, box, min(box.width, box.height) * roundness(ingredient))
}

table roundness(ingredient: Ingredient) -> F64 {
  :meat   => 0.14
  :pepper => 0.32
  :onion  => 0.5
}

fn draw_marbling(pen: Pen, box: Box) {
  for height in [0.25, 0.5, 0.75] {
    y = box.y + box.height * height
    wave = box.height * 0.13
    pen.begin_path()
    pen.move_to(box.x + box.width * 0.16, y)
    pen.bezier_curve_to(
      box.center_x(),
      y - wave,
      box.center_x(),
      y + wave,
      box.right() - box.width * 0.16,
      y,
    )
    stroke(pen, max(box.width * 0.06, 1.0), "rgb(255 232 214 / 0.5)")
  }
}

fn draw_ribs(pen: Pen, box: Box) {
  (top, bottom) = (box.y + box.height * 0.17, box.bottom() - box.height * 0.17)
  (shine, crease) = (box.x + box.width * 0.3, box.x + box.width * 0.66)
  line(pen, (shine, top), (shine, box.center_y()), box.width * 0.13, "rgb(240 255 220 / 0.55)")
  line(pen, (crease, top), (crease, bottom), box.width * 0.09, "rgb(10 60 10 / 0.35)")
}

fn draw_onion_rings(pen: Pen, box: Box) {
  for size in [0.13, 0.31] {
    pen.begin_path()
    pen.ellipse(
      box.center_x(),
      box.center_y(),
      box.width * size,
      box.height * size * 1.15,
      0,
      0,
      tau,
    )
    stroke(pen, max(box.width * 0.06, 1.0), "rgb(96 36 128 / 0.5)")
  }
}

// There's one mark for each turn at the grill.
fn draw_grill_marks(pen: Pen, stage: Stage, box: Box) {
  count = Int(stage)
  for mark in 0..count {
    y = box.y + box.height * F64(mark + 1) / F64(count + 1)
    slant = box.height * 0.08
    line(
      pen,
      (box.x, y + slant),
      (box.right(), y - slant),
      box.height * 0.07,
      "rgb(40 16 4 / 0.55)",
    )
  }
}

// Three pips that fill from the bottom as a piece cooks.
pub fn draw_gauge(pen: Pen, stage: Stage, box: Box) {
  pip_height = box.height / 3.0
  for pip in 0..3 {
    place = Box { ..box, y: box.bottom() - F64(pip + 1) * pip_height, height: pip_height }
    color = if pip < Int(stage) { gauge_color(stage) } else { "rgb(255 255 255 / 0.12)" }
    fill_box(pen, place.inset(0.0, 1.0), 2.5, color)
  }
}
