// The cone itself, seen from a little above, with the knife to its right and the grill to its left.
//
// Each stack is a wedge. An angle of zero points at the knife, and a quarter turn at the viewer.
import browser
import math { pi, tau }
import ../rules/side { Stack }
import ../rules/spit { Spit }
import ../words { letter }
import ./food { color_of }
import ./paint { Pen, fill, fill_blend, fill_oval, line, stroke }

pub const axis = 204.0
pub const top = 72.0
pub const bottom = 336.0

const core = 10.0
const layer_depth = 25.0
const tray_level = 384.0

// How flat a circle looks from here.
const tilt = 0.2

data Wedge { from: F64, to: F64, top: F64, bottom: F64 }

// How far from the axis the given number of layers reach.
pub fn reach(layers: Int) -> F64 { core + F64(layers) * layer_depth }

pub fn ring_top(ring: Int, ring_count: Int) -> F64 {
  top + (bottom - top) * F64(ring) / F64(ring_count)
}

// `facing` is the side at the knife, and has a fraction while the spit is turning.
pub fn draw_cone(pen: Pen, spit: Spit, facing: F64) {
  count = spit.sides.size
  span = tau / F64(count)
  angles = List.filled_by(count, side => (facing - F64(side)) * span)
  back_to_front = List
    .filled_by(count, side => side)
    .sorted_by(side => (angles[side].sin() * 1000.0).to_int_clamped(-1000, 1000))
  draw_tray(pen, angles)
  line(pen, (axis, top), (axis, tray_level), 9.0, "#8d969e")

  ring_count = spit.at_knife().rings.size
  for ring in reverse 0..ring_count {
    for side in back_to_front {
      wedge = Wedge {
        from: angles[side] - span / 2.0,
        to: angles[side] + span / 2.0,
        top: ring_top(ring, ring_count),
        bottom: ring_top(ring + 1, ring_count),
      }

      draw_wedge(pen, wedge, spit.sides[side].rings[ring])
    }
  }

  line(pen, (axis, 16.0), (axis, top), 9.0, "#b9c2c9")
  line(pen, (axis - 2.0, 16.0), (axis - 2.0, top), 2.0, "#ffe3bd")
}

// The tray turns with the spit, and carries each side's letter.
fn draw_tray(pen: Pen, angles: [F64]) {
  fill_oval(pen, axis, tray_level + 8.0, 124.0, 26.0, "#3f464d")
  fill_oval(pen, axis, tray_level, 124.0, 26.0, "#a6afb7")
  fill_oval(pen, axis, tray_level, 78.0, 14.0, "#5c4630")
  pen.font = "700 16px Georgia, serif"
  pen.text_align = :center
  pen.text_baseline = :middle
  pen.fill_style = "#20252a"
  for side, angle in angles {
    pen.fill_text(letter(side), axis + 101.0 * angle.cos(), tray_level + 19.5 * angle.sin())
  }
}

fn point(radius: F64, angle: F64, y: F64) -> (F64, F64) {
  (axis + radius * angle.cos(), y + radius * tilt * angle.sin())
}

fn trace_arc(pen: Pen, radius: F64, y: F64, from: F64, to: F64) {
  pen.ellipse(axis, y, radius, radius * tilt, 0, from, to, counterclockwise: to < from)
}

fn draw_wedge(pen: Pen, wedge: Wedge, stack: Stack) {
  if wedge.from.cos() < 0.0 { draw_flank(pen, wedge, stack, wedge.from) }
  if wedge.to.cos() > 0.0 { draw_flank(pen, wedge, stack, wedge.to) }
  draw_face(pen, wedge, stack)
  for layer, piece in stack.layers {
    pen.begin_path()
    trace_arc(pen, reach(layer + 1), wedge.top, wedge.from, wedge.to)
    trace_arc(pen, reach(layer), wedge.top, wedge.to, wedge.from)
    pen.close_path()
    fill(pen, color_of(piece.ingredient, piece.stage))
    fill(pen, "rgb(255 225 180 / 0.14)")
    stroke(pen, 1.0, "rgb(50 20 8 / 0.4)")
  }
}

// A flat side of a wedge, which shows its layers wherever its neighbor has been cut back.
fn draw_flank(pen: Pen, wedge: Wedge, stack: Stack, angle: F64) {
  for layer, piece in stack.layers {
    pen.begin_path()
    for (x, y) in [
      point(reach(layer), angle, wedge.top),
      point(reach(layer + 1), angle, wedge.top),
      point(reach(layer + 1), angle, wedge.bottom),
      point(reach(layer), angle, wedge.bottom),
    ] {
      pen.line_to(x, y)
    }

    fill(pen, color_of(piece.ingredient, piece.stage))
    fill(pen, "rgb(30 10 4 / 0.4)")
  }
}

// The part of the exposed piece that's turned toward the viewer.
fn draw_face(pen: Pen, wedge: Wedge, stack: Stack) {
  piece = stack.exposed() else return

  // Whole turns are dropped, so that the front of the cone lies between zero and pi.
  turns = tau * (((wedge.from + wedge.to) / 2.0 - pi / 2.0) / tau).round()
  face = Wedge { ..wedge, from: max(wedge.from - turns, 0.0), to: min(wedge.to - turns, pi) }
  if face.from >= face.to { return }

  radius = reach(stack.radius())
  pen.begin_path()
  trace_arc(pen, radius, face.top, face.from, face.to)
  trace_arc(pen, radius, face.bottom, face.to, face.from)
  pen.close_path()
  fill(pen, color_of(piece.ingredient, piece.stage))
  fill_blend(pen, (axis - radius, 0.0), (axis + radius, 0.0), firelight)
  fill_blend(pen, (0.0, face.top), (0.0, face.bottom + radius * tilt), underside)
  stroke(pen, 1.5, "rgb(40 14 4 / 0.55)")
  draw_slices(pen, face, radius, F64(Int(piece.ingredient)) + face.top, Int(piece.stage))
}

const firelight: [Str] = [
  "rgb(255 150 40 / 0.5)",
  "rgb(255 230 190 / 0.1)",
  "rgb(0 0 0 / 0.05)",
  "rgb(20 6 10 / 0.42)",
]

const underside: [Str] = ["rgb(255 240 210 / 0.12)", "rgb(0 0 0 / 0)", "rgb(30 8 0 / 0.3)"]

// Wavy lines between the slices that a piece is packed from. They char as it cooks.
fn draw_slices(pen: Pen, face: Wedge, radius: F64, phase: F64, heat: Int) {
  pen.begin_path()
  for slice in 1..5 {
    level = face.top + (face.bottom - face.top) * F64(slice) / 5.0
    for step in 0..=10 {
      angle = face.from + (face.to - face.from) * F64(step) / 10.0
      ripple = 1.7 * (F64(step) * 1.3 + F64(slice) * 2.4 + phase).sin()
      (x, y) = point(radius, angle, level + ripple)
      if step == 0 { pen.move_to(x, y) } else { pen.line_to(x, y) }
    }
  }

  stroke(pen, 1.3 + 0.6 * F64(heat), "rgb(48 16 4 / {0.2 + 0.12 * F64(heat)})")
}
