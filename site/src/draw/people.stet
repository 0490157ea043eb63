// The cook behind the counter, and the customers in front of it.
import browser
import math { pi }
import ../cones/customers { Customer }
import ../rules/game { Game }
import ./cue { Cue }
import ./paint { Box, Pen, fill, fill_box, fill_oval, line, stroke }

const skin = "#d9a06f"
const hair = "#2b1a14"
const whites = "#f4efe6"

type Mood = calm | pleased | aghast

fn mood_of(game: Game, cue: Cue) -> Mood {
  match game.status() {
    :burnt => :aghast
    :won => :pleased
    :cooking => if cue.has_served() { :pleased } else { :calm }
  }
}

pub fn draw_cook(pen: Pen, game: Game, cue: Cue) {
  fill_box(pen, Box { x: 362.0, y: 214.0, width: 110.0, height: 200.0 }, 42.0, whites)
  fill_box(pen, Box { x: 378.0, y: 262.0, width: 70.0, height: 130.0 }, 10.0, "#b5352c")
  line(pen, (384.0, 266.0), (394.0, 220.0), 6.0, "#b5352c")
  line(pen, (442.0, 266.0), (436.0, 220.0), 6.0, "#b5352c")
  pen.save()
  pen.translate(414, 180.0 + 1.5 * (cue.seconds * 1.6).sin())
  draw_head(pen)
  draw_face(pen, mood_of(game, cue), cue.seconds)
  pen.restore()
}

fn draw_head(pen: Pen) {
  fill_oval(pen, 39.0, 2.0, 8.0, 10.0, "#c58a5a")
  fill_oval(pen, 0.0, 0.0, 40.0, 44.0, skin)
  fill_box(pen, Box { x: 27.0, y: -30.0, width: 12.0, height: 30.0 }, 5.0, hair)
  for (x, y) in [(-26.0, -66.0), (26.0, -66.0), (0.0, -78.0)] {
    fill_oval(pen, x, y, 25.0, 23.0, whites)
  }

  fill_box(pen, Box { x: -36.0, y: -58.0, width: 72.0, height: 32.0 }, 5.0, whites)
  line(pen, (-34.0, -40.0), (34.0, -40.0), 2.0, "#d8d0c2")
}

fn draw_face(pen: Pen, mood: Mood, seconds: F64) {
  is_blinking = seconds % 4.0 > 3.86
  brow = if mood == :aghast { -22.0 } else { -16.0 }
  for x in [-22.0, 6.0] {
    draw_eye(pen, x, mood, is_blinking)
    line(pen, (x - 7.0, brow), (x + 7.0, brow - 1.0), 4.5, hair)
  }

  if mood == :aghast { fill_oval(pen, -8.0, 31.0, 7.0, 9.0, "#4a1410") }
  if mood == :pleased { fill_oval(pen, -8.0, 26.0, 13.0, 10.0, "#6b1d16") }
  for side in [-1.0, 1.0] {
    pen.begin_path()
    pen.move_to(-8, 11)
    pen.quadratic_curve_to(-8.0 + side * 16.0, 8, -8.0 + side * 24.0, 17)
    pen.quadratic_curve_to(-8.0 + side * 30.0, 19, -8.0 + side * 33.0, 12)
    pen.bezier_curve_to(-8.0 + side * 32.0, 30, -8.0 + side * 8.0, 27, -8, 21)
    fill(pen, hair)
  }

  fill_oval(pen, -9.0, 7.0, 8.5, 7.5, "#c98454")
}

fn draw_eye(pen: Pen, x: F64, mood: Mood, is_blinking: Bool) {
  match mood {
    :calm => fill_oval(pen, x, -4.0, 3.5, if is_blinking { 0.8 } else { 4.5 }, hair)
    :pleased => {
      pen.begin_path()
      pen.arc(x, -2, 5.5, pi, 0)
      stroke(pen, 3.0, hair)
    }
    :aghast => {
      fill_oval(pen, x, -7.0, 8.0, 9.0, "white")
      fill_oval(pen, x - 2.0, -7.0, 3.0, 3.0, hair)
    }
  }
}

pub fn draw_arm(pen: Pen, hand: (F64, F64)) {
  (x, y) = hand
  for (width, color) in [(29.0, "#cfc6b8"), (25.0, whites)] {
    pen.begin_path()
    pen.move_to(384, 244)
    pen.quadratic_curve_to((x + 420.0) / 2.0, max(y, 270.0) + 6.0, x + 20.0, y + 4.0)
    stroke(pen, width, color)
  }

  fill_oval(pen, x + 2.0, y + 2.0, 15.0, 16.0, skin)
}

// The line is seen from behind. Whoever has just been served walks off, and the rest step up.
pub fn draw_customers(pen: Pen, game: Game, cue: Cue) {
  lag = if cue.has_served() { 1.0 - cue.progress(1.3, 2.1) } else { 0.0 }
  for index in 0..game.orders.size {
    place = F64(index - game.plates.size) + lag
    if place <= -1.0 { continue }
    sway = 2.0 * (cue.seconds * 1.3 + F64(index) * 2.0).sin()
    pen.save()
    pen.global_alpha = min(1.0 + place, 1.0)
    pen.translate(404.0 - 86.0 * place, 520.0 + 9.0 * place + sway)
    draw_customer(pen, Customer.all[index])
    pen.restore()
  }
}

fn draw_customer(pen: Pen, customer: Customer) {
  fill_box(pen, Box { x: -11.0, y: 10.0, width: 22.0, height: 34.0 }, 6.0, customer.skin)
  fill_box(pen, Box { x: -50.0, y: 36.0, width: 100.0, height: 400.0 }, 36.0, customer.coat)
  stroke(pen, 2.0, "rgb(0 0 0 / 0.25)")
  for x in [-29.0, 29.0] { fill_oval(pen, x, 5.0, 6.0, 9.0, customer.skin) }
  fill_oval(pen, 0.0, -2.0, 30.0, 32.0, customer.hair)
  match customer {
    :mira => fill_oval(pen, 0.0, -38.0, 15.0, 14.0, customer.hair)
    :zadie => fill_oval(pen, 0.0, -10.0, 41.0, 39.0, customer.hair)
    :kemal => fill_oval(pen, 0.0, -18.0, 19.0, 16.0, customer.skin)
    :noor =>
      fill_box(pen, Box { x: -31.0, y: -8.0, width: 62.0, height: 76.0 }, 18.0, customer.hair)
    :otto =>
      fill_box(pen, Box { x: -31.0, y: -37.0, width: 62.0, height: 28.0 }, 14.0, customer.coat)
  }
}
