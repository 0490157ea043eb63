// The cone unrolled: a column for each side, with its rings' layers running out from the skewer.
import browser
import ../rules/side { Side }
import ../rules/spit { Spit }
import ./cue { Cue, mix }
import ./fire { draw_flames }
import ./food { draw_gauge, draw_piece, trace_piece }
import ./paint { Box, Pen, fill_blend, fill_box, line, stroke, trace_box }

// No cone on the menu has more layers than this.
pub const deepest = 4

// The buttons that lie over the map put their words in these margins.
const top_margin = 40.0
const bottom_margin = 58.0

// Room for the skewer, the dashed line, and three clear pixels between that and the gauges.
const least_spare_width = 6.75

// Where one side's parts go.
pub data Column { card: Box, ring_count: Size }

pub fn Column.new(map: Box, spit: Spit, side: Size) -> Column {
  width = map.width / F64(spit.sides.size)
  card = Box { ..map, x: map.x + F64(side) * width, width }.inset(min(width * 0.03, 4.0), 1.0)
  Column { card, ring_count: spit.sides[side].rings.size }
}

fn Column.rings(self) -> Box {
  height = max(@card.height - top_margin - bottom_margin, 0.0)
  Box { ..@card, y: @card.y + top_margin, height }.inset(@card.width * 0.07, 0.0)
}

fn Column.gauge_width(self) -> F64 { (@rings().width * 0.085).clamp(4.0, 10.0) }

// The layers share what's left of the width after the skewer and the gauges.
fn Column.layer_width(self) -> F64 {
  room = min(@rings().width * 0.79, @rings().width - @gauge_width() - least_spare_width)
  max(room, 0.0) / F64(deepest)
}

fn Column.x_at(self, radius: Int) -> F64 { @rings().x + 2.0 + F64(radius) * @layer_width() }

pub fn Column.piece(self, ring: Size, layer: Size) -> Box {
  height = @rings().height / F64(@ring_count)
  slot = Box { x: @x_at(layer), y: @rings().y + F64(ring) * height, width: @layer_width(), height }
  slot.inset(min(slot.width * 0.05, 1.5), min(height * 0.07, 4.0))
}

pub fn Column.gauge(self, ring: Size) -> Box {
  row = @piece(ring, 0)
  width = @gauge_width()
  Box { ..row, x: @rings().right() - width, width }.inset(0.0, max(row.height / 2.0 - 17.0, 2.0))
}

pub fn draw_map(pen: Pen, map: Box, spit: Spit, cue: Cue) {
  for i, side in spit.sides {
    column = Column(map, spit, i)
    draw_card(pen, column.card, i == spit.facing)
    if spit.is_far_side(i, spit.facing) { draw_heat(pen, column.card, cue) }
    draw_side(pen, column, side)
    draw_knife_line(pen, column, side, i == spit.facing)
    if cue.happening is :cut(cut) and cut.side == i { draw_falling(pen, column, cut.before, cue) }
  }
}

fn draw_card(pen: Pen, card: Box, is_at_knife: Bool) {
  fill_box(pen, card, 10.0, if is_at_knife { "#2c3238" } else { "#261d18" })
  if is_at_knife { stroke(pen, 2.0, "#cfdde8") }
}

fn draw_heat(pen: Pen, card: Box, cue: Cue) {
  pen.save()
  trace_box(pen, card, 10.0)
  fill_blend(pen, (0.0, card.y), (0.0, card.bottom()), ["#2f1b12", "#3d1c0f", "#6b240c"])
  pen.clip()
  height = mix(bottom_margin + 14.0, card.height * 0.9, cue.flare())
  pen.global_alpha = 0.5
  draw_flames(pen, Box { ..card, y: card.bottom() - height, height }, 5, cue.seconds)
  pen.restore()
}

// The pieces that were just cut tip away from the side, and fade as they drop.
fn draw_falling(pen: Pen, column: Column, before: Side, cue: Cue) {
  layer = before.radius() - 1
  for i, ring in before.rings {
    piece = ring.layers.get(layer) else continue
    box = column.piece(i, layer)
    fall = cue.progress(0.05 * F64(i), 0.05 * F64(i) + 0.55)
    pen.save()
    pen.global_alpha = 1.0 - fall * fall
    pen.translate(box.x + box.width * 0.6 * fall, box.bottom() + box.height * fall * fall)
    pen.rotate(0.6 * fall)
    draw_piece(pen, piece, Box { ..box, x: 0.0, y: -box.height })
    pen.restore()
  }
}

fn draw_side(pen: Pen, column: Column, side: Side) {
  rings = column.rings()
  line(pen, (rings.x, rings.y), (rings.x, rings.bottom()), 2.5, "#79818a")
  for i, ring in side.rings {
    for layer, piece in ring.layers {
      pen.global_alpha = if layer == ring.radius() - 1 { 1.0 } else { 0.5 }
      draw_piece(pen, piece, column.piece(i, layer))
    }

    pen.global_alpha = 1.0
    if ring.exposed() is some(piece) { draw_gauge(pen, piece.stage, column.gauge(i)) }
  }
}

// The pieces that touch this line are the side's next cut, so they get an outline too.
fn draw_knife_line(pen: Pen, column: Column, side: Side, is_at_knife: Bool) {
  radius = side.radius()
  if radius == 0 { return }
  for i, ring in side.rings {
    if ring.radius() < radius { continue }
    piece = ring.layers[radius - 1]
    trace_piece(pen, piece.ingredient, column.piece(i, radius - 1))
    stroke(pen, min(column.layer_width() * 0.1, 2.0), "#fff6e8")
  }

  (x, rings) = (column.x_at(radius) + 1.0, column.rings())
  pen.set_line_dash([4.0, 5.0])
  color = if is_at_knife { "#e8f3fb" } else { "rgb(255 246 232 / 0.45)" }
  line(pen, (x, rings.y - 2.0), (x, rings.bottom() + 2.0), 1.5, color)
  pen.set_line_dash(List<F64>())
}
