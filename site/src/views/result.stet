// The card that covers the map after a win.
import ../chef
import ../cones/cone { stars }
import ../session
import ./rating { Hat, Stars }
import ./stray_presses { GuardedArea, GuardedButton, press_guard }

pub view Result() {
  live guard = press_guard()

  (moves, par) = (session.game.moves, session.cone.par)
  has_hat = session.attempt.earns_hat()
  next = session.cone.choice.next_level()

  <GuardedArea guard={@guard} class="veil" class.fresh={session.is_just_won}>
    <section class="result" aria-label="Result">
      <div class="rating">
        <Stars count={stars(moves, par)}/>
        if has_hat { <Hat/> }
      </div>
      <h3>"Served in {moves.with_noun("move", "moves")}"</h3>
      <p>
        if moves <= par {
          "That's par. It can't be done in fewer."
        } else {
          "It can be done in {par}."
        }
      </p>
      <p>
        if has_hat {
          "No help, so you earn a chef's hat."
        } else if moves <= par {
          "A win without help would have earned a chef's hat."
        } else {
          "A win at par without help would have earned a chef's hat."
        }
      </p>
      <div class="row">
        if session.can_rewind {
          <GuardedButton guard={@guard} on.press={chef.rewind()}>"Rewind"</GuardedButton>
        }
        <GuardedButton guard={@guard} on.press={session.start_over()}>"Play again"</GuardedButton>
        // A card that Undo brings back leaves the focus alone, or a second Enter would leave the
        // cone.
        <GuardedButton
          guard={@guard}
          class="primary"
          autofocus={session.is_just_won}
          on.press={
            if next is some(level) { session.begin(level) } else { session.deal_surprise() }
          }
        >
          if next is none { "Surprise me" } else { "Next cone" }
        </GuardedButton>
      </div>
    </section>
  </GuardedArea>
}
