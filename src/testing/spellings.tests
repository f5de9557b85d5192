// Names that read the same, however they were typed or pasted.
import ../entry { WallDetails }
import ./histories { Few }

pub table Gap | text: Str {
  space       | " "
  two_spaces  | "  "
  no_break    | "\u{a0}"
  new_line    | "\n"
  braille     | "\u{2800}"
}

pub table Unseen | text: Str {
  nothing        | ""
  zero_width     | "\u{200b}"
  soft_hyphen    | "\u{ad}"
  direction      | "\u{200e}"
  control        | "\u{1}"
  delete         | "\u{7f}"
}

// One way to type or paste a word.
pub data Typed { word: Few, is_upper: Bool, unseen: Unseen, gap: Gap }

pub type TypedName = List<Typed> where 1 <= it.size <= 3

pub fn spelled(name: TypedName) -> WallDetails {
  words = name.map(it => {
    "{if it.is_upper { "W" } else { "w" }}{it.unseen.text}{it.word}{it.gap.text}{it.unseen.text}"
  })

  WallDetails { name: words.join("") }
}
