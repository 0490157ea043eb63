// The card that covers the map after a win.
import ../hints
import ../menu/hats { earns_hat }
import ../menu/shift { stars }
import ../session
import ./rating { Hat, Stars }

pub view Result() {
  (moves, par) = (session.game.moves, session.shift.par)
  has_hat = earns_hat(session.attempt)

  // A card that Undo brings back leaves the focus alone, or a second Enter would leave the cone.
  is_fresh = session.happening != :arrival

  <div class="veil" class.fresh={is_fresh}>
    <section class="result" aria-label="Result">
      <div class="rating">
        <Stars count={stars(moves, par)}/>
        if has_hat { <Hat/> }
      </div>
      <h3>"Served in {moves.with_noun("move", "moves")}"</h3>
      <p>
        if moves <= par {
          "That's par. It can't be done in fewer."
        } else {
          "It can be done in {par}."
        }
      </p>
      <p>
        if has_hat {
          "No help, so you earn a chef's hat."
        } else if moves <= par {
          "A win without help would have earned a chef's hat."
        } else {
          "A win at par without help would have earned a chef's hat."
        }
      </p>
      <div class="row">
        if session.can_rewind { <button on.click={hints.rewind()}>"Rewind"</button> }
        <button on.click={session.start_over()}>"Play again"</button>
        if session.shift.choice.next_level() is some(next) {
          <button class="primary" autofocus={is_fresh} on.click={session.begin(next)}>
            "Next cone"
          </button>
        } else {
          <button class="primary" autofocus={is_fresh} on.click={session.deal_surprise()}>
            "Surprise me"
          </button>
        }
      </div>
    </section>
  </div>
}
