// Shave the Spit: a puzzle about turning and shaving a kebab cone.
import ./session
import ./views/board { Board }

view Page() {
  <div class="dark page">
    <header><h1>"Shave the Spit"</h1></header>
    <main>
      <section class="play">
        <div class="heading">
          <hgroup>
            <h2>{session.shift.title}</h2>
            <p>{session.shift.note}</p>
          </hgroup>
          <dl class="score">
            <div><dt>"Moves"</dt><dd>{session.game.moves}</dd></div>
            <div><dt>"Par"</dt><dd>{session.shift.par}</dd></div>
          </dl>
        </div>
        <div class="stage"><Board/></div>
      </section>
    </main>
  </div>
}
