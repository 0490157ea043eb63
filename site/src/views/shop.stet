// The picture of the shop. It only follows the game, so nothing ever waits for it.
import browser
import ../draw/paint { begin_frame }
import ../draw/scene { draw_scene }
import ../session
import ../words { letter }
import ./timing { cue_at, prefers_stillness }

fn animate(canvas: HTMLCanvasElement) {
  pen = canvas.get_context("2d") else return
  var facing = F64(session.game.spit.facing), last_frame = await Window.next_frame()
  loop {
    now = await Window.next_frame()
    spit = session.game.spit
    is_still = prefers_stillness() or session.happening.is_instant()
    seconds = if is_still { 60.0 } else { (now - last_frame) / 1000.0 }
    facing = swing(facing, F64(spit.facing), F64(spit.sides.size), seconds)
    last_frame = now
    draw_scene(pen, begin_frame(canvas, pen), session.game, facing, cue_at(now))
  }
}

// Eases the spit toward its target, by the shorter way round.
fn swing(facing: F64, target: F64, side_count: F64, seconds: F64) -> F64 {
  laps = ((target - facing) / side_count).round()
  gap = target - facing - laps * side_count
  target - gap * (-9.0 * seconds).exp()
}

expect swing(1.0, 3.0, 5.0, 0.0) == 1.0 and (swing(1.0, 3.0, 5.0, 2.0) - 3.0).abs() < 0.001

// Side 4 is one step back from side 0, so the spit comes at it from 5.
expect 4.0 < swing(0.0, 4.0, 5.0, 0.1) < 5.0

pub view Shop() {
  <div class="shop">
    <canvas
      id="shop"
      role="img"
      aria-label="The cook at the spit, with side {letter(session.game.spit.facing)} at the knife"
      on.mount={await animate(element)}
    ></canvas>
  </div>
}
