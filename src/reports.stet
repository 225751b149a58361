// Reads the recorder's reports from the headings and rows of a CSV file. Times and markings have
// modules of their own.
import csv
import unicode
import ./cells { BadCell, looks_empty, spelling }
import ./markings
import ./position { Degrees, Position }
import ./sighting { Accuracy, Sighting }
import ./times

pub data BadReports { message: Text }

// Markings are required so that a misspelled heading can't turn off the rule about them.
const required_columns: [Str] = ["id", "time", "latitude", "longitude", "markings"]

// Returns the sightings by their start, and then by their end.
pub fn parse(text: Str) -> List<Sighting> fails BadReports {
  claim if succeeds { result.all_distinct(report => report.id) }
  claim if succeeds {
    every i in 1..result.size {
      (earlier, later) = (result[i - 1].time, result[i].time)
      earlier.start < later.start or (earlier.start == later.start and earlier.end <= later.end)
    }
  }

  claim if succeeds {
    every report in result {
      markings.are_definite_in(report.definite, report.written_markings)
    }
  }

  var sightings = parse_rows(text) catch csv.ParseError(e) {
    fail BadReports { message: "line {e.line}: {e.kind.message()}" }
  }

  sightings.sort_by(report => (report.time.start, report.time.end))
  sightings
}

fn parse_rows(text: Str) -> List<Sighting> {
  claim if succeeds { result.all_distinct(report => report.id) }
  claim if succeeds {
    every report in result {
      markings.are_definite_in(report.definite, report.written_markings)
    }
  }

  var reader = csv.named_reader(text, separator_of(text))
  headings = copy reader.names
  reader.rename_columns(spelling)
  check_headings(headings)

  var sightings = List<Sighting>(), ids = Set<Text>(), uses_offsets: Bool? = none
  while reader.next() {
    invariant every report in sightings { ids.has(report.id) }

    // Spreadsheets often end with rows of empty cells.
    if reader.row.all(value => looks_empty(value)) { continue }

    report = read_row(reader, edit ids, edit uses_offsets) catch e {
      fail BadReports { message: "line {reader.line}: {e.problem}" }
    }

    sightings.push(report)
  }

  sightings
}

// `ids` and `uses_offsets` describe the earlier rows, and this brings them up to date.
fn read_row(reader: csv.Reader, edit ids: Set<Text>, edit uses_offsets: Bool?) -> Sighting
    fails BadCell {
  claim if succeeds {
    not (old ids).has(result.id) and ids.has(result.id) and ids.has_all(old ids)
  }

  claim if succeeds {
    markings.are_definite_in(result.definite, result.written_markings)
  }

  id = cell(reader, "id")
  if id.is_empty() { fail BadCell { problem: "the id is blank" } }
  if not ids.add(id) { fail BadCell { problem: "the id {id} is used twice" } }

  written_time = cell(reader, "time")
  time = times.read_span(written_time)
  if uses_offsets is some(expected) and time.has_offsets != expected { fail times.mixed_offsets }
  uses_offsets = time.has_offsets

  written_markings = cell(reader, "markings")
  Sighting {
    id,
    time: time.span,
    position: read_position(cell(reader, "latitude"), cell(reader, "longitude")),
    accuracy: read_accuracy(cell(reader, "accuracy")),
    definite: markings.read_definite(written_markings),
    written_time,
    written_markings,
    place: cell(reader, "place"),
    notes: cell(reader, "notes"),
  }
}

// An optional column that isn't there reads as blank.
fn cell(reader: csv.Reader, column: Str) -> Text { unicode.trim(reader.get(column) else "") }

fn read_position(written_latitude: Str, written_longitude: Str) -> Position fails BadCell {
  latitude = parse_degrees(written_latitude, 90.0)
    else fail BadCell { problem: "the latitude must be a number from -90 to 90" }
  longitude = parse_degrees(written_longitude, 180.0)
    else fail BadCell { problem: "the longitude must be a number from -180 to 180" }
  Position { latitude, longitude }
}

fn parse_degrees(text: Str, limit: F64) -> Degrees? {
  number = try text.to_float()
  if number.abs() <= limit { Degrees.from_float(number, :half_even) } else { none }
}

fn read_accuracy(written: Str) -> Accuracy? fails BadCell {
  if looks_empty(written) { return none }
  parse_accuracy(written)
    else fail BadCell { problem: "the accuracy must be a whole number of metres from 0 to 100000" }
}

fn parse_accuracy(text: Str) -> Accuracy? { Accuracy.of(try text.parse_digits(10)) }

fn check_headings(headings: [Text]) {
  names = headings.map(heading => spelling(heading))
  for name in required_columns {
    if not names.has(name) {
      fail BadReports { message: "there's no column named {name}" }
    }
  }

  // The column is optional, but ignoring one that was meant for it would count too many birds.
  near_misses = headings.filter(heading => spelling(heading).contains("accuracy"))
  if not names.has("accuracy") and not near_misses.is_empty() {
    quoted = near_misses.map(heading => "\"{unicode.trim(heading)}\"").join(" or ")
    fail BadReports {
      message: "there's no column named accuracy. If {quoted} has the accuracies, call it accuracy",
    }
  }
}

const separators: [csv.Separator] = [',', ';', '\t', '|']

// This goes by the headings alone, since markings and notes are full of commas and semicolons.
fn separator_of(text: Str) -> csv.Separator {
  separators.max_by(separator => required_columns_found(text, separator))
    else panic("there are separators to choose from")
}

fn required_columns_found(text: Str, separator: csv.Separator) -> Int {
  var reader = csv.reader(text, separator)
  _ = reader.next() catch _ { return 0 }  // The wrong separator can put a quote inside a cell.
  reader.row.count(heading => required_columns.has(spelling(heading)))
}
