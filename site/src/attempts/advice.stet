// What the chef has to say, once asked for a hint or a Rewind.
import ../rules/game { Step }
import ./rewind { Landing }

// A hint is `thinking`, and then `still_looking` if its search is a long one, until it has a `plan`
// or finds `no_way`. A Rewind is `looking_back` until it has `rewound`.
pub type Advice =
  | thinking
  | still_looking
  | plan(List<Step>)
  | no_way
  | looking_back
  | rewound(Landing)
