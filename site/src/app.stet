// Shave the Spit: a puzzle about turning and shaving a kebab cone.
import icons { Icon }
import ./session
import ./views/board { Board }
import ./views/controls { Controls }
import ./views/line { Line }
import ./views/menu { Menu }
import ./views/result { Result }
import ./views/shop { Shop }

var is_choosing = false

view Page() {
  <div class="dark page">
    <header>
      <h1>"Shave the Spit"</h1>
      <button on.click={@is_choosing = true}><Icon name={icons.utensils}/>"Menu"</button>
    </header>
    <main>
      <Shop/>
      <section class="play">
        <div class="heading">
          <hgroup>
            <h2>{session.shift.title}</h2>
            <p>{session.shift.note}</p>
          </hgroup>
          <dl class="score">
            <div><dt>"Moves"</dt><dd>{session.game.moves}</dd></div>
            <div><dt>"Par"</dt><dd>{session.shift.par}</dd></div>
          </dl>
        </div>
        <Line/>
        <div class="stage">
          <Board/>
          if session.game.status() == :won { <Result/> }
        </div>
        <Controls/>
      </section>
    </main>
    if @is_choosing { <Menu on.close={@is_choosing = false}/> }
  </div>
}
