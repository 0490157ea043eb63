// Flames and smoke. Both are worked out from the time alone, so they keep no state.
import browser
import ./paint { Box, Pen, fill_blend, fill_oval }

// A number from 0 to 1 that looks random, but is the same for the same seed.
pub fn scatter(seed: Int) -> F64 { fraction((F64(seed) * 12.9898).sin() * 43758.5453) }

pub fn fraction(x: F64) -> F64 { x - x.floor() }

// A row of tongues that rise from the bottom of the box.
pub fn draw_flames(pen: Pen, box: Box, count: Int, seconds: F64) {
  width = box.width / F64(count)
  for i in 0..count {
    beat = seconds * (5.0 + 4.0 * scatter(i)) + F64(i) * 2.1 + box.y
    height = box.height * (0.68 + 0.2 * beat.sin() + 0.12 * (beat * 1.7).sin())
    (x, base) = (box.x + (F64(i) + 0.5) * width, box.bottom())
    tip = x + width * 0.3 * (beat * 0.8).cos()
    pen.begin_path()
    pen.move_to(x - width * 0.5, base)
    pen.bezier_curve_to(
      x - width * 0.9,
      base - height * 0.4,
      x,
      base - height * 0.6,
      tip,
      base - height,
    )
    pen.bezier_curve_to(
      x + width * 0.3,
      base - height * 0.6,
      x + width * 0.9,
      base - height * 0.4,
      x + width * 0.5,
      base,
    )
    fill_blend(pen, (0.0, base), (0.0, base - height), [
      "#ffd97a",
      "#ff8a24",
      "rgb(230 50 10 / 0.35)",
    ])
  }
}

// Puffs that start anywhere in the box, and swell and fade as they rise.
pub fn draw_smoke(pen: Pen, box: Box, count: Int, seconds: F64, opacity: F64) {
  for i in 0..count {
    age = fraction(seconds * 0.3 + scatter(i))
    x = box.x + box.width * scatter(i + 50) + 12.0 * (age * 5.0 + F64(i)).sin()
    y = box.y + box.height * scatter(i + 100) - 130.0 * age
    size = box.width * (0.1 + 0.3 * age)
    fill_oval(pen, x, y, size, size, "rgb(150 142 138 / {opacity * 4.0 * age * (1.0 - age)})")
  }
}
