// The shop's regulars, in the order that they queue. No line is longer than this.

pub table Customer | title: Str | coat: Literal | hair: Literal | skin: Literal {
  mira             | "Mira"     | "#2f8f9d"     | "#2a1a14"     | "#c98e63"
  otto             | "Otto"     | "#c9483d"     | "#4d2f1a"     | "#f0c29c"
  zadie            | "Zadie"    | "#d69a1e"     | "#171213"     | "#8a5636"
  kemal            | "Kemal"    | "#4d68bd"     | "#9a9694"     | "#d6a074"
  noor             | "Noor"     | "#b04f8f"     | "#6b2f1c"     | "#e0ad83"
}
