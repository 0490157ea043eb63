// Shave the Spit: a puzzle about turning and shaving a kebab cone.
import ./session
import ./views/board { Board }
import ./views/controls { Controls }
import ./views/line { Line }
import ./views/shop { Shop }

view Page() {
  <div class="dark page">
    <header><h1>"Shave the Spit"</h1></header>
    <main>
      <Shop/>
      <section class="play">
        <div class="heading">
          <hgroup>
            <h2>{session.shift.title}</h2>
            <p>{session.shift.note}</p>
          </hgroup>
          <dl class="score">
            <div><dt>"Moves"</dt><dd>{session.game.moves}</dd></div>
            <div><dt>"Par"</dt><dd>{session.shift.par}</dd></div>
          </dl>
        </div>
        <Line/>
        <div class="stage"><Board/></div>
        <Controls/>
      </section>
    </main>
  </div>
}
