import ./samples { seen }

fn drawn(a: Position, b: Position, size: (Int, Int) = (24, 7), is_zoomed: Bool = false) -> Text {
  sightings = [
    Sighting { ..seen("a", 0, 0), position: a },
    Sighting { ..seen("b", 0, 0), position: b },
  ]
  overlay = Overlay {
    pins: [Pin { report: 0, style: Style {} }, Pin { report: 1, style: Style {} }],
    lines: [Line { link: Link { a: 0, b: 1 }, style: Style {} }],
  }

  var frame = Frame.new(size)
  draw(edit frame, sightings, overlay, is_zoomed)
  frame.text()
}

// Returns the label's column and row.
fn find_label(text: Str, label: Char) -> (Int, Int) {
  for row, line in text.lines() {
    if line.char_list().find(label) is some(column) { return (column, row) }
  }

  panic("the label isn't drawn")
}

test "north is up and east is right, even across the date line" {
  text = drawn(
    Position { latitude: 52, longitude: 179.8 },
    Position { latitude: 52.1, longitude: each(179.99, -179.9) },
  )
  (a, b) = (find_label(text, 'a'), find_label(text, 'b'))
  expect b.0 > a.0 and b.1 < a.1
}

test "a line joins the pins, and the scale matches it" {
  // These are 18 km and 18 cells apart.
  text = drawn(Position { latitude: 0, longitude: 0 }, Position { latitude: 0, longitude: 0.1619 })
  expect text.contains("◉{"⠉".repeat(17)}◉") and text.contains(" ━━━━━ 5 km")
}

test "two reports from one spot both have labels" (place: Position) {
  text = drawn(place, place)
  expect find_label(text, 'a') != find_label(text, 'b')
}

test "any places can be drawn at any size" (
  a: Position,
  b: Position,
  columns: u8,
  rows: u8,
  is_zoomed: Bool,
) {
  _ = drawn(a, b, (columns % 50, rows % 20), is_zoomed)
}
