// The dialog in which a cone is chosen.
import widgets/dialog
import ../menu/levels { levels }
import ../menu/shift { Choice, stars }
import ../session
import ./rating { Stars }

pub view Menu(on.close) {
  fn choose(choice: Choice) {
    session.begin(choice)
    on.close()
  }

  <dialog.Dialog class="menu" aria-label="Menu" on.close={on.close()}>
    <header>
      <h2>"Menu"</h2>
      <button class="ghost" on.click={on.close()}>"Close"</button>
    </header>
    <div class="levels">
      for index, level in levels key index {
        best = session.best_for(:level(index))
        <button
          class="plain dish"
          aria-current={session.shift.choice == :level(index)}
          on.click={choose(:level(index))}
        >
          <b>"{index + 1}. {level.name}"</b>
          <small>
            "Par {level.par}" if best is some(moves) { ", best {moves}" }
          </small>
          <Stars count={best.map(moves => stars(moves, level.par)) else 0}/>
        </button>
      }
    </div>
    <div class="specials">
      <button
        class="plain dish"
        aria-current={session.shift.choice == session.todays_special}
        on.click={choose(session.todays_special)}
      >
        <b>"Today's special"</b>
        <small>
          if session.best_for(session.todays_special) is some(moves) {
            "Served in {moves} moves"
          } else {
            "One cone a day, the same for everyone"
          }
        </small>
      </button>
      <button class="plain dish" on.click={choose(session.new_surprise())}>
        <b>"Chef's surprise"</b>
        <small>"A new cone every time"</small>
      </button>
    </div>
  </dialog.Dialog>
}
