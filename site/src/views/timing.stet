// Ties the drawings to the clock, unless the person has asked for less motion.
import ../draw/cue { Cue }
import ../session

pub fn prefers_stillness() -> Bool { Window.matches_media("(prefers-reduced-motion: reduce)") }

// `frame_time` is in milliseconds.
pub fn cue_at(frame_time: F64) -> Cue {
  happening = session.happening
  if prefers_stillness() { return Cue { happening, age: 60.0, seconds: 0.0 } }
  age = F64((Clock.monotonic() - session.happened_at).ms()) / 1000.0
  Cue { happening, age, seconds: frame_time / 1000.0 }
}
