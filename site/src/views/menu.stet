// The dialog in which a cone is chosen.
import widgets/dialog
import ../calendar
import ../cones/cone { Choice, stars }
import ../cones/levels { levels }
import ../records
import ../session
import ../shelf
import ./rating { Hat, Stars }

// How many moves in each kept game is. The surprise is there only while it's unfinished.
data Marks { levels: List<Int>, special: Int, surprise: (Choice, Int)? }

fn read_marks() -> Marks {
  Marks {
    levels: List.filled_by(levels.size, index => shelf.moves_in(:level(index))),
    special: shelf.moves_in(calendar.todays_special),
    surprise: shelf.unfinished_surprise().map(choice => (choice, shelf.moves_in(choice))),
  }
}

pub view Menu(on.close) {
  var marks = read_marks()

  task follow_the_shelf {
    restart on shelf.revision, calendar.todays_special

    @marks = read_marks()
  }

  fn deal_surprise() {
    session.deal_surprise()
    on.close()
  }

  fn choose(choice: Choice) {
    session.begin(choice)
    on.close()
  }

  <dialog.Dialog class="menu" aria-label="Menu" on.close={on.close()}>
    <header>
      <h2>"Menu"</h2>
      <button class="ghost" on.click={on.close()}>"Close"</button>
    </header>
    <div class="levels">
      for index, level in levels key index {
        best = records.best_for(:level(index))
        <button
          class="plain dish"
          aria-current={session.cone.choice == :level(index)}
          on.click={choose(:level(index))}
        >
          <b>"{index + 1}. {level.name}"</b>
          <small>
            "Par {level.par}" if best is some(moves) { ", best {moves}" }
          </small>
          <Rating choice={:level(index)} count={best.map(moves => stars(moves, level.par)) else 0}/>
          <Progress moves={@marks.levels[index]}/>
        </button>
      }
    </div>
    <div class="specials">
      <button
        class="plain dish"
        aria-current={session.cone.choice == calendar.todays_special}
        on.click={choose(calendar.todays_special)}
      >
        <b>"Today's special"</b>
        if records.best_for(calendar.todays_special) is some(moves) {
          <small>"Served in {moves} moves"</small>
          <Rating choice={calendar.todays_special} count={stars(moves, calendar.todays_par)}/>
        } else {
          <small>"One cone a day, the same for everyone"</small>
          if records.has_hat(calendar.todays_special) { <Hat/> }
        }
        <Progress moves={@marks.special}/>
      </button>
      <button class="plain dish" on.click={deal_surprise()}>
        <b>"Chef's surprise"</b>
        <small>"A new cone every time"</small>
      </button>
      if @marks.surprise is some((surprise, moves)) {
        <button
          class="plain dish back"
          aria-current={session.cone.choice == surprise}
          on.click={choose(surprise)}
        >
          <b>"Back to the surprise"</b>
          <Progress moves={moves}/>
        </button>
      }
    </div>
  </dialog.Dialog>
}

view Rating(choice: Choice, count: Int) {
  <span class="rating">
    <Stars count={count}/>
    if records.has_hat(choice) { <Hat/> }
  </span>
}

view Progress(moves: Int) {
  if moves > 0 {
    <span class="progress">"{moves.with_noun("move", "moves")} in"</span>
  }
}
