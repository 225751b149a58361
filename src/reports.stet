// Reads the recorder's reports from CSV.
import csv
import unicode
import ./cells { BadCell, looks_empty, spelling }
import ./markings
import ./position { Degrees, Latitude, Longitude, Position }
import ./sighting { Accuracy, Sighting }
import ./times

pub data BadReports { message: Text }

// Markings are required so that a misspelled heading can't turn off the rule about them.
const required_columns: [Str] = ["id", "time", "latitude", "longitude", "markings"]

// Returns the sightings by their start, and then by their end.
pub fn parse(text: Str) -> List<Sighting> fails BadReports {
  claim if succeeds { result.all_distinct(report => report.id) }
  claim if succeeds {
    every i in 1..result.size {
      (earlier, later) = (result[i - 1].time, result[i].time)
      earlier.start < later.start or (earlier.start == later.start and earlier.end <= later.end)
    }
  }

  claim if succeeds {
    every report in result {
      markings.are_definite_in(report.definite, report.written_markings)
    }
  }

  var sightings = parse_rows(text) catch csv.ParseError(e) {
    fail BadReports { message: "line {e.line}: {e.kind.message()}" }
  }

  sightings.sort_by(report => (report.time.start, report.time.end))
  sightings
}

fn parse_rows(text: Str) -> List<Sighting> {
  claim if succeeds { result.all_distinct(report => report.id) }
  claim if succeeds {
    every report in result {
      markings.are_definite_in(report.definite, report.written_markings)
    }
  }

  var reader = csv.named_reader(text, separator_of(text))
  headings = copy reader.names
  reader.rename_columns(spelling)
  check_headings(headings)

  var sightings = List<Sighting>(), ids = Set<Text>(), uses_offsets: Bool? = none
  while reader.next() {
    invariant every report in sightings { ids.has(report.id) }

    // Spreadsheets often end with rows of empty cells.
    if reader.row.all(value => looks_empty(value)) { continue }

    id = cell(reader, "id")
    if id.is_empty() { fail bad_row(reader, "the id is blank") }
    if not ids.add(id) { fail bad_row(reader, "the id {id} is used twice") }

    written_time = cell(reader, "time")
    (time, has_offset) = times.read_span(written_time) catch e { fail bad_row(reader, e.problem) }
    if uses_offsets is some(expected) and has_offset != expected {
      fail bad_row(reader, times.offset_advice)
    }

    uses_offsets = has_offset
    position = read_position(reader)
    accuracy = read_accuracy(reader)
    written_markings = cell(reader, "markings")
    definite = markings.read_definite(written_markings) catch e { fail bad_row(reader, e.problem) }
    sightings.push(Sighting {
      id,
      time,
      position,
      accuracy,
      definite,
      written_time,
      written_markings,
      place: cell(reader, "place"),
      notes: cell(reader, "notes"),
    })
  }

  sightings
}

fn check_headings(headings: [Text]) {
  names = headings.map(heading => spelling(heading))
  for name in required_columns {
    if not names.has(name) {
      fail BadReports { message: "there's no column named {name}" }
    }
  }

  // The column is optional, but ignoring one that was meant for it would count too many birds.
  near_misses = headings.filter(heading => spelling(heading).contains("accuracy"))
  if not names.has("accuracy") and not near_misses.is_empty() {
    quoted = near_misses.map(heading => "\"{unicode.trim(heading)}\"").join(" or ")
    fail BadReports {
      message: "there's no column named accuracy. If {quoted} has the accuracies, call it accuracy",
    }
  }
}

const separators: [csv.Separator] = [',', ';', '\t', '|']

// This goes by the headings alone, since markings and notes are full of commas and semicolons.
fn separator_of(text: Str) -> csv.Separator {
  separators.max_by(separator => required_columns_found(text, separator))
    else panic("there are separators to choose from")
}

fn required_columns_found(text: Str, separator: csv.Separator) -> Int {
  var reader = csv.reader(text, separator)
  _ = reader.next() catch _ { return 0 }  // The wrong separator can put a quote inside a cell.
  reader.row.count(heading => required_columns.has(spelling(heading)))
}

// An optional column that isn't there reads as blank.
fn cell(reader: csv.Reader, column: Str) -> Text { unicode.trim(reader.get(column) else "") }

fn bad_row(reader: csv.Reader, problem: Str) -> BadReports {
  BadReports { message: "line {reader.line}: {problem}" }
}

fn read_position(reader: csv.Reader) -> Position {
  latitude = parse_degrees(cell(reader, "latitude"), 90.0)
    else fail bad_row(reader, "the latitude must be a number from -90 to 90")
  longitude = parse_degrees(cell(reader, "longitude"), 180.0)
    else fail bad_row(reader, "the longitude must be a number from -180 to 180")
  Position { latitude, longitude }
}

fn parse_degrees(text: Str, limit: F64) -> Degrees? {
  number = try text.to_float()
  if number.abs() <= limit { Degrees.from_float(number, :half_even) } else { none }
}

fn read_accuracy(reader: csv.Reader) -> Accuracy? {
  written = cell(reader, "accuracy")
  if looks_empty(written) { return none }
  parse_accuracy(written)
    else fail bad_row(reader, "the accuracy must be a whole number of metres from 0 to 100000")
}

fn parse_accuracy(text: Str) -> Accuracy? { Accuracy.of(try text.parse_digits(10)) }
