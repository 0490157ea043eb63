// The rules, in the player's words.
import widgets/dialog
import widgets/shortcuts
import ../keys { general_commands }
import ../rules/piece { Piece, Stage }
import ./rating { Hat }
import ./swatch { Gauge, Swatch }

pub view HowToPlay(on.close) {
  <dialog.Dialog class="help" aria-label="How to play" on.close={on.close()}>
    <header>
      <h2>"How to play"</h2>
      <button class="ghost" on.click={on.close()}>"Close"</button>
    </header>
    <p>
      "Fill the tickets from left to right, in as few moves as you can. "
      "The map shows each side of the cone, with its layers running out from the skewer."
    </p>
    <ol>
      <li>
        <b>"Pick a side to turn it to the knife. "</b>
        "That's a move. Pick it again to shave it, which is part of the same move."
      </li>
      <li>
        <b>"The knife is straight. "</b>
        "It takes every piece that touches the dashed line, and no others."
      </li>
      <li>
        <b>"Every turn cooks the far side. "</b>
        "On the two sides opposite the knife, the outermost piece of each ring cooks one stage. "
        "If one burns, the shift is over."
        <div class="stages">
          for stage in Stage.all {
            <figure>
              <div><Swatch piece={Piece { ingredient: :meat, stage }}/><Gauge stage={stage}/></div>
              <figcaption>{stage.name}</figcaption>
            </figure>
          }
        </div>
      </li>
      <li>
        <b>"Orders are exact. "</b>
        "A cut has to match the first ticket from top to bottom, with every piece done or crisp. "
        "Any other cut is scrap."
      </li>
    </ol>
    <p>
      <b>"Rewind goes back to your mistake, and names it. "</b>
      "If the game can't be won, that's the latest position that can be. "
      "If it can only be won over par, it's the latest that can be won at par."
    </p>
    <p>
      <b>"One Undo takes back a Rewind, Start over or Play again, even if you had won. "</b>
      "That chance ends at your next step, reload or change of cone."
    </p>
    <p>
      <Hat/>
      <b>" A win at par without help earns a chef's hat. "</b>
      "Once you ask for a hint or Rewind, the game stays helped until you've won it and start afresh. "
      "Undo isn't help, but a helped win that it brings back is still helped. "
      "Help never costs a star."
    </p>
    <section class="wide-only">
      <h3>"Keys"</h3>
      <p>"Press a side's letter to pick it."</p>
      <shortcuts.Sheet class="keys" commands={general_commands()}/>
    </section>
  </dialog.Dialog>
}
