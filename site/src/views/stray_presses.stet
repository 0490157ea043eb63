// Keeps a press that was meant for the map from landing on the card that has just covered it.
import ../session

// result.css holds a fresh card back for 0.5 seconds. This is a little longer, so that nobody
// presses a button that they couldn't yet see. It's the same with reduced motion, which has no such
// delay.
const settling_time = 600ms

fn is_early() -> Bool {
  session.is_just_won and Clock.monotonic() - session.happened_at < settling_time
}

// A press is judged by when it began, however long it's held.
pub helper press_guard() {
  pub var was_pointer_early = false

  pub fn note_pointer_down() { @was_pointer_early = is_early() }
}

// A key that repeats may have been held down since the shave.
fn ignore_stray_key(event: KeyEvent) {
  if event.key is "Enter" | " " and (is_early() or session.is_just_won and event.repeat) {
    event.prevent_default()
  }
}

// An early click doesn't move the focus either, or the next Enter would press the wrong button.
pub view GuardedArea(guard: press_guard, children: view(), ...div) {
  <div
    on.keydown={ignore_stray_key(event)}
    on.pointerdown={guard.note_pointer_down()}
    on.mousedown={if guard.was_pointer_early { event.prevent_default() }}
    ...
  >
    children()
  </div>
}

// It goes inside a GuardedArea that has the same guard.
pub view GuardedButton(guard: press_guard, children: view(), on.press, ...button) {
  // A click that a key or a screen reader makes has no count.
  fn is_stray(click: PointerEvent) -> Bool {
    is_early() or click.click_count > 0 and guard.was_pointer_early
  }

  <button on.click={if not is_stray(event) { on.press() }} ...>
    children()
  </button>
}
