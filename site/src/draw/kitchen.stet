// The shop round the cone. Its walls and counter run on past the frame, to fill any canvas.
import browser
import ./cone { axis }
import ./fire { draw_flames }
import ./paint { Box, Pen, fill_blend, fill_box, fill_oval, line, trace_box }

pub const counter_top = 372.0
const counter_edge = 432.0

// The numbers of the tiles or planks of a given size that it takes to cover a stretch.
fn covering(from: F64, to: F64, size: F64) -> (Int, Int) {
  ((from / size).to_int_clamped(-99, 99) - 2, (to / size).to_int_clamped(-99, 99) + 1)
}

fn draw_tiles(pen: Pen, view: Box) {
  fill_box(pen, view, 0.0, "#12262a")
  (top, bottom) = covering(view.y, counter_top, 30.0)
  (left, right) = covering(view.x, view.right(), 60.0)
  for row in top..bottom {
    for place in left..right {
      x = F64(place) * 60.0 + F64(row.floor_mod(2)) * 30.0
      pen.fill_style = if (row * 7 + place * 3).floor_mod(5) == 0 { "#1d3f43" } else { "#19363a" }
      pen.fill_rect(x, F64(row) * 30.0, 57.5, 27.5)
    }
  }
}

pub fn draw_wall(pen: Pen, view: Box, seconds: F64) {
  draw_tiles(pen, view)
  glow = pen.create_radial_gradient(60, 210, 20, 60, 210, 400.0 + 10.0 * (seconds * 7.0).sin())
  glow.add_color_stop(0, "rgb(255 130 30 / 0.6)")
  glow.add_color_stop(1, "rgb(255 90 10 / 0)")
  pen.fill_style = glow
  pen.fill_rect(view.x, view.y, view.width, view.height)
}

// The sign hangs over the cone if there's room, and otherwise it's small and over the cook.
pub fn draw_sign(pen: Pen, view: Box) {
  pen.save()
  if view.y < -125.0 {
    pen.translate(240, -85)
  } else {
    pen.translate(398, 30.0 + view.y / 2.0)
    pen.scale(0.66, 0.66)
  }

  pen.text_align = :center
  pen.text_baseline = :middle
  pen.shadow_blur = 22
  pen.shadow_color = "#ff3d6e"
  pen.fill_style = "#ffd9e2"
  pen.font = "italic 700 62px Georgia, serif"
  pen.fill_text("Kebab", 0, 0)
  pen.shadow_color = "#27e0c8"
  pen.fill_style = "#c5fff5"
  pen.font = "700 17px sans-serif"
  pen.fill_text("O P E N   L A T E", 0, 46)
  pen.restore()
}

// `flare` is from 0 to 1, and makes the flames leap.
pub fn draw_grill(pen: Pen, seconds: F64, flare: F64) {
  line(pen, (30.0, 16.0), (axis, 16.0), 13.0, "#59616a")
  fill_oval(pen, axis, 16.0, 13.0, 11.0, "#8d969e")
  fill_box(pen, Box { x: 12.0, y: 8.0, width: 70.0, height: 388.0 }, 9.0, "#4a5158")
  fill_box(pen, Box { x: 19.0, y: 38.0, width: 59.0, height: 320.0 }, 6.0, "#190c08")
  for burner in 0..4 {
    bed = Box { x: 24.0, y: 44.0 + F64(burner) * 78.0, width: 50.0, height: 72.0 }
    trace_box(pen, bed, 4.0)
    fill_blend(pen, (0.0, bed.y), (0.0, bed.bottom()), ["#4d1206", "#c2370c"])
    height = 58.0 + 34.0 * flare
    fire = Box { x: bed.x + 3.0, y: bed.bottom() - height, width: 44.0 + 16.0 * flare, height }
    draw_flames(pen, fire, 3, seconds)
  }

  for x in [34.0, 60.0] { fill_oval(pen, x, 376.0, 7.0, 7.0, "#1c2024") }
}

pub fn draw_counter(pen: Pen, view: Box) {
  trace_box(pen, Box { ..view, y: counter_top, height: counter_edge - counter_top }, 0.0)
  fill_blend(pen, (0.0, counter_top), (0.0, counter_edge), ["#555558", "#8a8c8f"])
  front = Box { ..view, y: counter_edge, height: max(view.bottom() - counter_edge, 0.0) }
  trace_box(pen, front, 0.0)
  fill_blend(pen, (0.0, front.y), (0.0, front.y + 220.0), ["#6e2c1c", "#2a120d"])
  (left, right) = covering(view.x, view.right(), 48.0)
  for plank in left..right {
    x = F64(plank) * 48.0
    line(pen, (x, front.y), (x, front.bottom()), 2.0, "rgb(0 0 0 / 0.22)")
  }

  fill_box(pen, Box { ..front, height: 9.0 }, 0.0, "#c3c9ce")
}
