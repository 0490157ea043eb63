// The knife's stroke, and the slices that it sends to the plate or the tray.
import browser
import ../rules/piece { Piece }
import ./cone { axis, reach, ring_top }
import ./cue { Cue, Cut, mix }
import ./food { draw_piece }
import ./paint { Box, Pen, fill_blend, fill_box, fill_oval }

const resting_hand = (338.0, 312.0)
const plate = (398.0, 406.0)

// The stroke runs between these ages.
const stroke_start = 0.12
const stroke_end = 0.5

// Where the cook holds the knife.
pub fn hand_position(cue: Cue) -> (F64, F64) {
  rest = (resting_hand.0, resting_hand.1 + 3.0 * (cue.seconds * 1.6).sin())
  :cut(cut) = cue.happening else return rest
  x = axis + reach(cut.before.radius() - 1) + 8.0
  y = mix(180.0, 356.0, cue.progress(stroke_start, stroke_end))
  lean = cue.progress(0.0, stroke_start) - cue.progress(stroke_end, 0.85)
  (mix(rest.0, x, lean), mix(rest.1, y, lean))
}

pub fn draw_knife(pen: Pen, hand: (F64, F64)) {
  (x, y) = hand
  pen.begin_path()
  pen.move_to(x - 9.0, y - 20.0)
  pen.line_to(x - 9.0, y - 196.0)
  pen.quadratic_curve_to(x + 8.0, y - 188.0, x + 8.0, y - 160.0)
  pen.line_to(x + 8.0, y - 20.0)
  fill_blend(pen, (x - 9.0, 0.0), (x + 8.0, 0.0), ["#ffffff", "#c4d0da", "#8996a2"])
  fill_box(pen, Box { x: x - 6.0, y: y - 22.0, width: 14.0, height: 52.0 }, 5.0, "#2b1a12")
}

// A full plate slides off to its customer, and a clean one takes its place.
pub fn draw_serving(pen: Pen, cue: Cue) {
  pen.save()
  if cue.has_served() {
    pen.global_alpha = cue.progress(1.5, 1.9)
    draw_plate(pen)
    pen.global_alpha = 1.0 - cue.progress(1.35, 1.6)
    pen.translate(0, 70.0 * cue.progress(1.15, 1.6))
  }

  draw_plate(pen)
  if cue.happening is :cut(cut) { draw_slices(pen, cut, cue) }
  pen.restore()
}

fn draw_plate(pen: Pen) {
  fill_oval(pen, plate.0, plate.1 + 4.0, 62.0, 17.0, "#aab1b8")
  fill_oval(pen, plate.0, plate.1, 64.0, 17.0, "#f7f4ee")
  fill_oval(pen, plate.0, plate.1, 48.0, 11.0, "#e9c88c")
}

fn draw_slices(pen: Pen, cut: Cut, cue: Cue) {
  if cut.verdict != :accepted { pen.global_alpha = 1.0 - cue.progress(0.9, 1.3) }
  radius = cut.before.radius()
  for ring, stack in cut.before.rings {
    if stack.layers.get(radius - 1) is some(piece) { draw_slice(pen, piece, ring, cut, cue) }
  }
}

// A slice hangs on the cone until the knife passes it, and then tumbles down and lands flat.
fn draw_slice(pen: Pen, piece: Piece, ring: Size, cut: Cut, cue: Cue) {
  ring_count = cut.before.rings.size
  height = ring_top(1, ring_count) - ring_top(0, ring_count)
  start = (axis + reach(cut.before.radius()) - 12.0, ring_top(ring, ring_count) + height / 2.0)
  end = if cut.verdict == :accepted {
    (plate.0 - 20.0 + 11.0 * F64(ring), plate.1 - 6.0 - 3.0 * F64(ring))
  } else {
    (axis + 30.0 + 6.0 * F64(ring), 380.0)
  }

  release = mix(stroke_start, stroke_end, F64(ring) / F64(ring_count))
  fall = cue.progress(release, release + 0.5)
  length = mix(height, 44.0, fall)
  pen.save()
  pen.translate(mix(start.0, end.0, fall), mix(start.1, end.1, fall * fall))
  pen.rotate(fall * (1.3 + 0.12 * F64(ring)))
  draw_piece(pen, piece, Box { x: -10.0, y: -length / 2.0, width: 20.0, height: length })
  pen.restore()
}
