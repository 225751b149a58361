// The ways to type the same words, for the tests of headings and of markings.

pub table Space | text: Str {
  single        | " "
  double        | "  "
  tab           | "\t"
  no_break      | "\u{a0}"
}

pub table Dash | text: Str {
  hyphen       | "-"
  no_break     | "\u{2011}"
  en           | "–"
}

pub table Invisible | text: Str {
  absent            | ""
  zero_width_space  | "\u{200b}"
  soft_hyphen       | "\u{ad}"
  direction_mark    | "\u{200e}"
  byte_order_mark   | "\u{feff}"
}

// How an observer happened to type some words.
pub data Typing { is_upper: Bool, is_padded: Bool, space: Space, dash: Dash, invisible: Invisible }

pub fn Typing.apply(self, words: Str) -> Text {
  padded = if @is_padded { " {words} " } else { "{words}" }
  spaced = padded.replace(" ", @space.text).replace("-", @dash.text)
  typed = spaced.char_list().map(char => "{char}{@invisible.text}").join("")
  if @is_upper { unicode.upper(typed) } else { typed }
}

// Some of each kind of character that Unicode says can't be seen.
pub const invisibles =
  "\u{ad}\u{34f}\u{61c}\u{115f}\u{180e}\u{200b}\u{200d}\u{200e}\u{200f}\u{202a}"
    + "\u{202c}\u{2060}\u{2066}\u{3164}\u{fe0f}\u{feff}\u{e0001}\u{e0041}"
