// The unrolled map, with a button laid over each side.
import browser
import icons { Icon }
import ../chef
import ../draw/map { draw_map }
import ../draw/paint { begin_frame }
import ../session
import ../words { describe_column, letter, sides_at_risk, turn_outcome }
import ./timing { cue_at }

fn animate(canvas: HTMLCanvasElement) {
  pen = canvas.get_context("2d") else return
  loop {
    now = await Window.next_frame()
    draw_map(pen, begin_frame(canvas, pen), session.game.spit, cue_at(now))
  }
}

pub view Board() {
  <div class="board" role="group" aria-label="The cone, unrolled">
    <canvas id="map" aria-hidden="true" on.mount={await animate(element)}></canvas>
    for side, _ in session.game.spit.sides key side { <SideButton side={side}/> }
  </div>
}

view SideButton(side: Size) {
  spit = session.game.spit

  if side >= spit.sides.size { return }

  step = session.step_for(side)
  is_allowed = session.game.allows(step)

  // A button that's truly disabled would lose the keyboard's focus after each shave.
  <button
    class="plain column"
    class.suggested={chef.suggested_side == side}
    aria-label={if step == :shave { "Shave {letter(side)}" } else { "Turn to {letter(side)}" }}
    aria-description={describe_column(session.game, side)}
    aria-disabled={not is_allowed}
    on.click={session.play(session.step_for(side))}
  >
    <span class="head">
      <b>{letter(side)}</b>
      if step == :shave {
        <span class="place knife"><Icon name={icons.slice}/><span>"knife"</span></span>
      } else if spit.is_far_side(side, spit.facing) {
        <span class="place grill"><Icon name={icons.flame}/><span>"grill"</span></span>
      }
    </span>
    if is_allowed and step == :shave {
      <span class="foot shave"><b>"Shave"</b></span>
    } else if is_allowed {
      <span class="foot" class.risky={not sides_at_risk(spit, side).is_empty()}>
        <b>"Turn"</b>
        <small>{turn_outcome(spit, side)}</small>
      </span>
    }
  </button>
}
