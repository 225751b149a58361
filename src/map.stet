// A small map of the reports, with north at the top. Lines are drawn in braille, whose dots are two
// across and four down in each cell, and so are about square.
import extra/tui { Frame, Style }
import ./position { Position, earth_radius_metres, radians }
import ./review { Link }
import ./sighting { Sighting }
import ./wording

// A report that's labelled with its id.
pub data Pin { report: Size, style: Style }
pub data Line { link: Link, style: Style, is_dashed: Bool = false }
pub data Overlay { pins: List<Pin> = [], lines: List<Line> = [] }

// Fits every report in the frame, or only the pinned ones if it's zoomed.
pub fn draw(edit frame: Frame, sightings: [Sighting], overlay: Overlay, is_zoomed: Bool) {
  if sightings.is_empty() or frame.columns < 12 or frame.rows < 4 { return }

  in_view = if is_zoomed and not overlay.pins.is_empty() {
    overlay.pins.map(pin => sightings[pin.report].position)
  } else {
    sightings.map(report => report.position)
  }

  // The last row is the scale's.
  viewport = Viewport.around(in_view, frame.columns, frame.rows - 1)
  dots = sightings.map(report => viewport.dot_at(report.position))
  draw_lines(edit frame, dots, overlay.lines)
  for dot in dots { frame.put(dot.column(), dot.row(), "•", Style {}) }
  draw_pins(edit frame, sightings, dots, overlay.pins)
  draw_scale(edit frame, viewport.metres_per_dot)
}

// Counted from the top left. It may be outside the frame.
data Dot { x: Int, y: Int }

fn Dot.column(self) -> Int { @x.floor_div(2) }
fn Dot.row(self) -> Int { @y.floor_div(4) }

// An equirectangular projection, which is close to true over a county. Longitudes are measured from
// `meridian`, so that reports on either side of the date line stay together.
data Projection { meridian: position.Longitude, narrowing: F64 }

// Returns metres east and north.
fn Projection.apply(self, place: Position) -> (F64, F64) {
  var east = place.longitude - @meridian
  if east > 180 { east -= 360 }
  if east < -180 { east += 360 }
  (radians(east) * @narrowing * earth_radius_metres, radians(place.latitude) * earth_radius_metres)
}

data Viewport { projection: Projection, centre: (F64, F64), middle: Dot, metres_per_dot: F64 }

// Reports from one spot still need a scale.
const min_metres_per_dot = 10.0

fn Viewport.around(places: [Position], columns: Int, rows: Int) -> Viewport {
  projection = Projection {
    meridian: places[0].longitude,
    narrowing: radians(places[0].latitude).cos(),
  }

  (east, width) = middle_and_span(places.map(place => projection.apply(place).0))
  (north, height) = middle_and_span(places.map(place => projection.apply(place).1))

  // The margins leave room for labels.
  fitting = max(width / F64(2 * (columns - 6)), height / F64(4 * (rows - 2) - 2))
  Viewport {
    projection,
    centre: (east, north),
    middle: Dot { x: columns, y: 2 * rows },
    metres_per_dot: max(fitting, min_metres_per_dot),
  }
}

fn middle_and_span(values: [F64]) -> (F64, F64) {
  var low = values[0], high = values[0]
  for value in values { (low, high) = (min(low, value), max(high, value)) }
  ((low + high) / 2.0, high - low)
}

fn Viewport.dot_at(self, place: Position) -> Dot {
  (east, north) = @projection.apply(place)
  Dot { x: @middle.x + @dots_in(east - @centre.0), y: @middle.y - @dots_in(north - @centre.1) }
}

fn Viewport.dots_in(self, metres: F64) -> Int {
  (metres / @metres_per_dot).round().to_int() else panic("the Earth is a few million dots across")
}

const braille_blank = 0x2800
const braille_bits: [[u32; 2]; 4] = [[0x01, 0x08], [0x02, 0x10], [0x04, 0x20], [0x40, 0x80]]

fn draw_lines(edit frame: Frame, dots: [Dot], lines: [Line]) {
  var cells = Map<(Int, Int), u32>()
  for line in lines {
    (from, to) = (dots[line.link.a], dots[line.link.b])
    steps = max((to.x - from.x).abs(), (to.y - from.y).abs())
    for step in 0..steps {
      if line.is_dashed and step % 2 == 1 { continue }
      dot = Dot {
        x: from.x + (to.x - from.x) * step / steps,
        y: from.y + (to.y - from.y) * step / steps,
      }

      if not (0 <= dot.column() < frame.columns and 0 <= dot.row() < frame.rows) { continue }

      edit bits = cells.get_or_insert((dot.column(), dot.row()), braille_blank)
      bits |= braille_bits[dot.y % 4][dot.x % 2]
      glyph = Char.of(bits) else panic("every braille pattern is a character")
      frame.put(dot.column(), dot.row(), "{glyph}", line.style)
    }
  }
}

// A label goes in the first spot beside its pin that's free. In a crowd, it may have none.
fn draw_pins(edit frame: Frame, sightings: [Sighting], dots: [Dot], pins: [Pin]) {
  var taken = Set.of(pins.map(pin => (dots[pin.report].column(), dots[pin.report].row())))
  for pin in pins {
    (column, row) = (dots[pin.report].column(), dots[pin.report].row())
    frame.put(column, row, "◉", pin.style)

    label = sightings[pin.report].id
    width = tui.display_width(label)
    centred = max(min(column - width / 2, frame.columns - width), 0)
    spots = [(centred, row - 1), (centred, row + 1), (column + 2, row), (column - 1 - width, row)]
    for (left, top) in spots {
      cells = List.filled_by(width + 2, offset => (left - 1 + offset, top))
      if left < 0 or left + width > frame.columns or cells.any(cell => taken.has(cell)) { continue }
      frame.put(left, top, label, pin.style)
      taken.extend(cells[1..=width])
      break
    }
  }
}

// The bar is the longest round distance that fits in a third of the width.
fn draw_scale(edit frame: Frame, metres_per_dot: F64) {
  var scale = ""
  for power in 1..=6 {
    for digit in [1, 2, 5] {
      metres = digit * 10.pow(power)
      width = (F64(metres) / (2.0 * metres_per_dot)).round().to_int_clamped(0, frame.columns)
      if 1 <= width <= frame.columns / 3 {
        scale = "{"━".repeat(width)} {wording.distance(metres)}"
      }
    }
  }

  frame.put(1, frame.rows - 1, scale, Style { dim: true })
  frame.put(frame.columns - 3, frame.rows - 1, "N↑", Style { dim: true })
}
