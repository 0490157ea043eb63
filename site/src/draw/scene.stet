// The picture of the shop, which is drawn from back to front.
import browser
import ../rules/game { Game }
import ./carving { draw_knife, draw_serving, hand_position }
import ./cone { draw_cone }
import ./cue { Cue }
import ./fire { draw_smoke }
import ./kitchen { draw_counter, draw_grill, draw_sign, draw_wall }
import ./paint { Box, Pen }
import ./people { draw_arm, draw_cook, draw_customers }

// This much always shows. A taller canvas also has room for the customers.
const frame_width = 480.0
const frame_height = 440.0

pub fn draw_scene(pen: Pen, canvas: Box, game: Game, facing: F64, cue: Cue) {
  view = fit_frame(pen, canvas) else return
  draw_wall(pen, view, cue.seconds)
  draw_sign(pen, view)
  draw_cook(pen, game, cue)
  draw_counter(pen, view)
  draw_grill(pen, cue.seconds, cue.flare())
  draw_cone(pen, game.spit, facing)
  hand = hand_position(cue)
  draw_knife(pen, hand)
  draw_arm(pen, hand)
  draw_serving(pen, cue)
  if view.bottom() > 540.0 { draw_customers(pen, game, cue) }
  draw_haze(pen, game, cue.seconds)
}

fn draw_haze(pen: Pen, game: Game, seconds: F64) {
  hot_side = Box { x: 85.0, y: 70.0, width: 70.0, height: 240.0 }
  if game.status() == :burnt {
    draw_smoke(pen, Box { ..hot_side, width: 120.0 }, 30, seconds, 0.3)
  } else {
    draw_smoke(pen, hot_side, 9, seconds, 0.06)
  }
}

// Centers the frame, and returns all that shows, in the frame's units. It's none if nothing does.
fn fit_frame(pen: Pen, canvas: Box) -> Box? {
  scale = min(canvas.width / frame_width, canvas.height / frame_height)
  if scale <= 0.0 { return none }
  (width, height) = (canvas.width / scale, canvas.height / scale)
  view = Box { x: (frame_width - width) / 2.0, y: (frame_height - height) * 0.47, width, height }
  pen.scale(scale, scale)
  pen.translate(-view.x, -view.y)
  view
}
