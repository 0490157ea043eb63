// Small helpers that all of the drawings share.
import browser
import math { tau }

pub type Pen = CanvasRenderingContext2D

pub data Box { x: F64, y: F64, width: F64, height: F64 }

pub fn Box.right(self) -> F64 { @x + @width }
pub fn Box.bottom(self) -> F64 { @y + @height }
pub fn Box.center_x(self) -> F64 { @x + @width / 2.0 }
pub fn Box.center_y(self) -> F64 { @y + @height / 2.0 }

pub fn Box.inset(self, by_x: F64, by_y: F64) -> Box {
  Box {
    x: @x + by_x,
    y: @y + by_y,
    width: max(@width - 2.0 * by_x, 0.0),
    height: max(@height - 2.0 * by_y, 0.0),
  }
}

// Clears a canvas and matches it to its size on the screen. The pen then works in CSS pixels.
pub fn begin_frame(canvas: HTMLCanvasElement, pen: Pen) -> Box {
  (width, height) = (F64(canvas.client_width), F64(canvas.client_height))
  density = window.device_pixel_ratio
  pixels_across = (width * density).round().to_int_clamped(1, 8192)
  pixels_down = (height * density).round().to_int_clamped(1, 8192)
  if canvas.width != pixels_across { canvas.width = pixels_across }
  if canvas.height != pixels_down { canvas.height = pixels_down }
  pen.set_transform(density, 0.0, 0.0, density, 0.0, 0.0)
  pen.clear_rect(0, 0, width, height)
  pen.line_cap = :round
  pen.line_join = :round
  Box { x: 0.0, y: 0.0, width, height }
}

pub fn trace_box(pen: Pen, box: Box, corner: F64) {
  pen.begin_path()
  pen.round_rect(box.x, box.y, box.width, box.height, corner)
}

pub fn fill_box(pen: Pen, box: Box, corner: F64, color: Str) {
  trace_box(pen, box, corner)
  fill(pen, color)
}

pub fn fill_oval(pen: Pen, x: F64, y: F64, radius_x: F64, radius_y: F64, color: Str) {
  pen.begin_path()
  pen.ellipse(x, y, radius_x, radius_y, 0, 0, tau)
  fill(pen, color)
}

pub fn line(pen: Pen, from: (F64, F64), to: (F64, F64), width: F64, color: Str) {
  pen.begin_path()
  pen.move_to(from.0, from.1)
  pen.line_to(to.0, to.1)
  stroke(pen, width, color)
}

pub fn fill(pen: Pen, color: Str) {
  pen.fill_style = color
  pen.fill()
}

pub fn stroke(pen: Pen, width: F64, color: Str) {
  pen.line_width = width
  pen.stroke_style = color
  pen.stroke()
}

// Fills the current path with evenly spaced colors, from one point to another.
pub fn fill_blend(pen: Pen, from: (F64, F64), to: (F64, F64), colors: [Str]) {
  blend = pen.create_linear_gradient(from.0, from.1, to.0, to.1)
  for i, color in colors { blend.add_color_stop(F64(i) / F64(colors.size - 1), color) }
  pen.fill_style = blend
  pen.fill()
}
