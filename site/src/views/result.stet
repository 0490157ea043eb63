// The card that covers the map after a win.
import ../chef
import ../cones/cone { stars }
import ../session
import ./rating { Hat, Stars }

// A press that begins this soon after the winning shave was meant for the map.
const settling_time = 600ms

pub view Result() {
  // A card that Undo brings back leaves the focus alone, or a second Enter would leave the cone.
  live is_fresh = session.is_just_won
  var was_pointer_early = false

  fn is_early() -> Bool {
    @is_fresh and Clock.monotonic() - session.happened_at < settling_time
  }

  // A key that repeats may have been held down since the shave.
  fn ignore_stray_key(event: KeyEvent) {
    if event.key is "Enter" | " " and (is_early() or @is_fresh and event.repeat) {
      event.prevent_default()
    }
  }

  // A click that a key or a screen reader makes has no count.
  fn is_meant(click: PointerEvent) -> Bool {
    not is_early() and not (click.click_count > 0 and @was_pointer_early)
  }

  (moves, par) = (session.game.moves, session.cone.par)
  has_hat = session.attempt.earns_hat()

  // An early click doesn't move the focus either, or the next Enter would press the wrong button.
  <div
    class="veil"
    class.fresh={@is_fresh}
    on.keydown={ignore_stray_key(event)}
    on.pointerdown={@was_pointer_early = is_early()}
    on.mousedown={if @was_pointer_early { event.prevent_default() }}
  >
    <section class="result" aria-label="Result">
      <div class="rating">
        <Stars count={stars(moves, par)}/>
        if has_hat { <Hat/> }
      </div>
      <h3>"Served in {moves.with_noun("move", "moves")}"</h3>
      <p>
        if moves <= par {
          "That's par. It can't be done in fewer."
        } else {
          "It can be done in {par}."
        }
      </p>
      <p>
        if has_hat {
          "No help, so you earn a chef's hat."
        } else if moves <= par {
          "A win without help would have earned a chef's hat."
        } else {
          "A win at par without help would have earned a chef's hat."
        }
      </p>
      <div class="row">
        if session.can_rewind {
          <button on.click={if is_meant(event) { chef.rewind() }}>
            "Rewind"
          </button>
        }
        <button on.click={if is_meant(event) { session.start_over() }}>
          "Play again"
        </button>
        if session.cone.choice.next_level() is some(next) {
          <button
            class="primary"
            autofocus={@is_fresh}
            on.click={if is_meant(event) { session.begin(next) }}
          >
            "Next cone"
          </button>
        } else {
          <button
            class="primary"
            autofocus={@is_fresh}
            on.click={if is_meant(event) { session.deal_surprise() }}
          >
            "Surprise me"
          </button>
        }
      </div>
    </section>
  </div>
}
