// What the drawings need to know about time, in order to act out the last step.
import ../rules/order { Verdict }
import ../rules/side { Side }

// `before` is the side as it was when the knife went in.
pub data Cut { side: Size, before: Side, verdict: Verdict }

// The latest change to the game. `taken_back` is a Start over, a Rewind, or an Undo that doesn't
// bring back a win.
pub type Happening = turn | cut(Cut) | taken_back | cone_opened | win_brought_back

// Whether the spit and the tickets are in place at once, instead of moving there.
pub fn Happening.is_instant(self) -> Bool { self is :cone_opened | :win_brought_back }

// `age` is the time since the happening. Both times are in seconds.
pub data Cue { happening: Happening, age: F64, seconds: F64 }

// Goes smoothly from 0 to 1 as the age goes from `start` to `end`.
pub fn Cue.progress(self, start: F64, end: F64) -> F64 {
  part = ((@age - start) / (end - start)).clamp(0.0, 1.0)
  part * part * (3.0 - 2.0 * part)
}

// How high the grill's flames are leaping after a turn, from 0 to 1.
pub fn Cue.flare(self) -> F64 {
  if @happening == :turn { @progress(0.0, 0.2) - @progress(0.3, 1.0) } else { 0.0 }
}

pub fn Cue.has_served(self) -> Bool { @happening is :cut(cut) and cut.verdict == :accepted }

pub fn mix(from: F64, to: F64, part: F64) -> F64 { from + (to - from) * part }
