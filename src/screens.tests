// Keys to type and ways to read the screen, for the tests of the view and of the whole program.

pub const down = "\x1b[B"
pub const end_key = "\x1b[F"
pub const escape = "\x1b"
pub const ctrl_c = "\x03"

// What the program sends the terminal as it ends.
pub const leave_full_screen = "\x1b[?1049l"

// The lines that have the page's list on the left, and the map on the right.
fn lines_beside_map(screen: Str) -> List<Str> {
  screen.lines().filter(line => line.contains("│") and not line.starts_with("│"))
}

// Returns the words on each row of the page's list.
pub fn list_rows(screen: Str) -> List<Text> {
  rows = lines_beside_map(screen).map(line => line.cut_text("│").0.words().list().join(" "))
  rows.filter(row => not row.is_empty())
}

// Returns the ids that are labelled on the map, sorted. It only finds those that begin with H.
pub fn pinned(screen: Str) -> List<Text> {
  drawing = lines_beside_map(screen).map(line => line.cut_text("│").1 else "").join(" ")
  ascii = drawing.char_list().map(char => if Int(char) < 128 { "{char}" } else { " " }).join("")
  ascii.words().list().filter(word => word.starts_with("H")).map(word => "{word}").sorted()
}

// Returns the ids in the titles of the cards, from left to right. They have to begin with H.
pub fn carded(screen: Str) -> List<Text> {
  titles = screen.lines().first_where(line => line.starts_with("╭ H")) else return []
  titles.split_text("╭ ").list()[1..].map(title => "{title.cut(' ').0}")
}
