// What's under the map: the commentary, the buttons, and the key to the gauges.
import icons { Icon }
import ../chef
import ../commentary { advice_in_words, commentary, is_lost, why_no_shave }
import ../rules/piece { Stage }
import ../session
import ./swatch { Gauge }

pub view Controls() {
  live has_lost = is_lost(session.game)

  <div class="controls">
    <p role="status" class.lost={@has_lost} class.ready={session.game.verdict() == :accepted}>
      <span>
        if session.was_shave_refused { <b>"{why_no_shave(session.game)} "</b> }
        if chef.remark is some(remark) {
          <span class="advice">{advice_in_words(remark.game, remark.advice)}</span>
        } else {
          {
            commentary(
              session.game,
              if session.was_shave_refused { none } else { session.last_cut },
            )
          }
        }
      </span>
    </p>
    <div class="buttons">
      <button disabled={session.game.status() != :cooking} on.click={chef.hint()}>
        <Icon name={icons.lightbulb}/>"Hint"
      </button>
      <button disabled={not session.can_undo} on.click={session.take_back()}>
        <Icon name={icons.undo_2}/>"Undo"
      </button>
      <button class.primary={@has_lost} disabled={not session.can_rewind} on.click={chef.rewind()}>
        <Icon name={icons.rewind}/>"Rewind"
      </button>
      <button disabled={session.game.moves == 0} on.click={session.start_over()}>
        <Icon name={icons.rotate_ccw}/>"Start over"
      </button>
    </div>
  </div>
  <ul class="key" aria-label="Stages of cooking">
    for stage in Stage.all { <li><Gauge stage={stage}/>{caption(stage)}</li> }
  </ul>
}

table caption(stage: Stage) -> Str {
  :raw    => "raw"
  :seared => "seared"
  :done   => "done"
  :crisp  => "crisp (still done)"
  :burnt  => "burnt"
}
