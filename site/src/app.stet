// Shave the Spit: a puzzle about turning and shaving a kebab cone.
import icons { Icon }
import widgets/shortcuts
import ./chef
import ./keys { Action, commands }
import ./records
import ./session
import ./shelf
import ./sound { Speaker, WebAudio }
import ./awards/hats { Hats }
import ./awards/scores { Scores }
import ./views/board { Board }
import ./views/controls { Controls }
import ./views/how_to_play { HowToPlay }
import ./views/line { Line }
import ./views/menu { Menu }
import ./views/result { Result }
import ./views/shop { Shop }

with Speaker = WebAudio {}

// Only a step that's played makes a sound or records a score or a hat, so a game that comes back
// or is rewound does none of those.
claim never uses Speaker except [session.play]
claim never uses Scores.record except [session.play]
claim never uses Hats.record except [session.play]

// So the scores and hats aren't written in some other way. `shelf.store` keeps to keys of its own.
claim never uses Storage.set except [records.record_win, sound.toggle, shelf.store]

// No help is given without marking the game first.
claim before chef.think() { session.accept_help called }
claim before chef.look_back() { session.accept_help called }

type Popup = menu | how_to_play

var popup: Popup? = none
var listener = shortcuts.Listener()

// A held key would otherwise turn to a side and then shave it at once.
fn press(event: KeyEvent) {
  if event.repeat { return }
  if @listener.press(event, commands(session.game.spit.sides.size)) is some(action) { run(action) }
}

fn run(action: Action) {
  match action {
    :pick(side) => session.play(session.step_for(side))
    :shave => session.play(:shave)
    :undo => session.take_back()
    :rewind => chef.rewind()
    :start_over => session.start_over()
    :hint => chef.hint()
    :menu => @popup = :menu
    :how_to_play => @popup = :how_to_play
  }
}

view Page() {
  <div class="dark page" on.keydown={press(event)}>
    <header>
      <h1>"Shave the Spit"</h1>
      <button
        class="ghost icon"
        aria-label="Sound"
        aria-pressed={sound.is_on}
        on.click={sound.toggle()}
      >
        <Icon name={if sound.is_on { icons.volume_2 } else { icons.volume_x }}/>
      </button>
      <button class="ghost" aria-label="How to play" on.click={@popup = :how_to_play}>
        <Icon name={icons.book_open}/><span class="wide-only">"How to play"</span>
      </button>
      <button on.click={@popup = :menu}><Icon name={icons.utensils}/>"Menu"</button>
    </header>
    <main>
      <Shop/>
      <section class="play">
        <div class="heading">
          <hgroup>
            <h2>{session.title}</h2>
            <p>{session.cone.note}</p>
          </hgroup>
          <div class="tally">
            <dl class="score">
              <div><dt>"Moves"</dt><dd>{session.game.moves}</dd></div>
              <div><dt>"Par"</dt><dd>{session.cone.par}</dd></div>
            </dl>
            if session.is_helped { <p class="helped">"Helped"</p> }
          </div>
        </div>
        <Line/>
        <div class="stage">
          <Board/>
          if session.game.status() == :won { <Result/> }
        </div>
        <Controls/>
      </section>
    </main>
    if @popup == :menu { <Menu on.close={@popup = none}/> }
    if @popup == :how_to_play { <HowToPlay on.close={@popup = none}/> }
  </div>
}
