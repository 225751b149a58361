// Reads the recorder's reports from CSV.
import csv
import unicode
import zone
import ./cells { BadCell, looks_empty, spelling }
import ./markings
import ./position { Degrees, Latitude, Longitude, Position }
import ./sighting { Accuracy, Sighting }
import ./span { Span }

pub data BadReports { message: Text }

// Markings are required so that a misspelled heading can't turn off the rule about them.
const required_columns: [Str] = ["id", "time", "latitude", "longitude", "markings"]

// Returns the sightings by their start, and then by their end.
pub fn parse(text: Str) -> List<Sighting> fails BadReports {
  claim if succeeds { result.all_distinct(report => report.id) }
  claim if succeeds {
    every i in 1..result.size {
      (earlier, later) = (result[i - 1].time, result[i].time)
      earlier.start < later.start or (earlier.start == later.start and earlier.end <= later.end)
    }
  }

  claim if succeeds {
    every report in result {
      markings.are_definite_in(report.definite, report.written_markings)
    }
  }

  var sightings = parse_rows(text) catch csv.ParseError(e) {
    fail BadReports { message: "line {e.line}: {e.kind.message()}" }
  }

  sightings.sort_by(report => (report.time.start, report.time.end))
  sightings
}

fn parse_rows(text: Str) -> List<Sighting> {
  claim if succeeds { result.all_distinct(report => report.id) }
  claim if succeeds {
    every report in result {
      markings.are_definite_in(report.definite, report.written_markings)
    }
  }

  var reader = csv.named_reader(text, separator_of(text))
  headings = copy reader.names
  reader.rename_columns(spelling)
  check_headings(headings)

  var sightings = List<Sighting>(), ids = Set<Text>(), uses_offsets: Bool? = none
  while reader.next() {
    invariant every report in sightings { ids.has(report.id) }

    // Spreadsheets often end with rows of empty cells.
    if reader.row.all(value => looks_empty(value)) { continue }

    id = cell(reader, "id")
    if id.is_empty() { fail bad_row(reader, "the id is blank") }
    if not ids.add(id) { fail bad_row(reader, "the id {id} is used twice") }

    written_time = cell(reader, "time")
    (time, has_offset) = parse_span(written_time) catch e { fail bad_row(reader, e.problem) }
    if uses_offsets is some(expected) and has_offset != expected {
      fail bad_row(reader, offset_advice)
    }

    uses_offsets = has_offset
    position = read_position(reader)
    accuracy = read_accuracy(reader)
    written_markings = cell(reader, "markings")
    definite = markings.read_definite(written_markings) catch e { fail bad_row(reader, e.problem) }
    sightings.push(Sighting {
      id,
      time,
      position,
      accuracy,
      definite,
      written_time,
      written_markings,
      place: cell(reader, "place"),
      notes: cell(reader, "notes"),
    })
  }

  sightings
}

fn check_headings(headings: [Text]) {
  names = headings.map(heading => spelling(heading))
  for name in required_columns {
    if not names.has(name) {
      fail BadReports { message: "there's no column named {name}" }
    }
  }

  // The column is optional, but ignoring one that was meant for it would count too many birds.
  near_misses = headings.filter(heading => spelling(heading).contains("accuracy"))
  if not names.has("accuracy") and not near_misses.is_empty() {
    quoted = near_misses.map(heading => "\"{unicode.trim(heading)}\"").join(" or ")
    fail BadReports {
      message: "there's no column named accuracy. If {quoted} has the accuracies, call it accuracy",
    }
  }
}

const separators: [csv.Separator] = [',', ';', '\t', '|']

// This goes by the headings alone, since markings and notes are full of commas and semicolons.
fn separator_of(text: Str) -> csv.Separator {
  separators.max_by(separator => required_columns_found(text, separator))
    else panic("there are separators to choose from")
}

fn required_columns_found(text: Str, separator: csv.Separator) -> Int {
  var reader = csv.reader(text, separator)
  _ = reader.next() catch _ { return 0 }  // The wrong separator can put a quote inside a cell.
  reader.row.count(heading => required_columns.has(spelling(heading)))
}

// An optional column that isn't there reads as blank.
fn cell(reader: csv.Reader, column: Str) -> Text { unicode.trim(reader.get(column) else "") }

fn bad_row(reader: csv.Reader, problem: Str) -> BadReports {
  BadReports { message: "line {reader.line}: {problem}" }
}

const offset_advice = "give a UTC offset for every time, or for none"

const span_advice = "this looks like a span of time. Give one time, write a span like "
  + "2026-10-17 07:00 to 11:00, or write a true UTC offset with a T after the date, like "
  + "2026-10-17T07:00-11:00"

// Reads a time, a date, or two of either with "to" between them. Also says whether it has offsets.
fn parse_span(text: Str) -> (Span, Bool) {
  words = unicode.words(text)
  (from, to) = if words.find_where(word => word.equals_no_case_ascii("to")) is some(at) {
    (words[..at].join(" "), words[at + 1..].join(" "))
  } else {
    (copy text, copy text)
  }

  match (parse_date(from), parse_date(to)) {
    (some(first), some(last)) => {
      midnights = span_between(first, last)
      (Span { ..midnights, end: last + 24h }, false)
    }
    (none, none) => {
      (start, has_offset) = read_time(from)
      (end, end_has_offset) = read_time(with_date(to, from))
      if has_offset != end_has_offset { fail BadCell { problem: offset_advice } }
      (span_between(start, end), has_offset)
    }
    else => fail BadCell { problem: "write both ends of the span as dates, or both as times" }
  }
}

fn span_between(start: Moment, end: Moment) -> Span {
  if end < start { fail BadCell { problem: "the span ends before it starts" } }
  Span { start, end }
}

// What can come between a date and its time of day.
const after_date = ascii_set(" Tt")

// Returns the midnight that begins the day, if the text is a date alone.
fn parse_date(text: Str) -> Moment? {
  if text.find_in(after_date) is not none { return none }
  local = (try zone.parse_iso8601(text)).local_time()
  local.date.at(local.time)
}

// An end that has no date takes the one that its start is written with, which may not be UTC's.
fn with_date(end: Str, start: Str) -> Text {
  if zone.parse_iso8601(end) is none and start.find_in(after_date) is some(at) {
    "{start[..=at]}{end}"
  } else {
    end
  }
}

fn read_time(text: Str) -> (Moment, Bool) {
  if looks_like_span(text) { fail BadCell { problem: span_advice } }
  parse_time(text) else fail BadCell { problem: "write the time like 2026-10-17 08:30" }
}

// "2026-10-17 07:00-11:00" is more likely a morning's watch than a time 11 hours behind UTC. This
// goes by the text, since a parsed time doesn't say whether it had seconds or a T.
fn looks_like_span(text: Str) -> Bool {
  (untagged, _) = text.cut('[')  // A zone's name may follow the offset.
  (_, some(times)) = untagged.cut(' ') else return false
  (start, some(end)) = times.cut('-') else return false
  minute_of_day(start) is some(from) and minute_of_day(end) is some(to) and to > from
}

// Reads 07:30, 0730 or 07, but not a time with seconds.
fn minute_of_day(text: Str) -> Int? {
  digits = text.trim().replace(":", "")
  if digits.size is not 2 | 4 { return none }
  number = Int(try digits.parse_digits(10))
  if digits.size == 2 { 60 * number } else { 60 * (number / 100) + number % 100 }
}

// Also says whether the time has an offset. Those that don't are all read on one clock.
fn parse_time(text: Str) -> (Moment, Bool)? {
  // One with no colon at all, such as 20261017T0700, is refused even if it has minutes.
  if not text.contains(":") or not has_minutes(text) { return none }
  parsed = try zone.parse_iso8601(text)
  if parsed.offset is some(seconds) {
    // No clock is further from UTC than this.
    if not (-12h <= Duration.from_seconds(seconds) <= 14h) { return none }
    return (try parsed.moment(), true)
  }

  local = parsed.local_time()
  (local.date.at(local.time), false)
}

// An hour alone would be read as its first minute, which is more exact than the observer was.
fn has_minutes(text: Str) -> Bool {
  at = text.find_in(after_date) else return false
  text[at + 1..].get(2) is some(':' | '0'..='9')  // This is what follows the hour's two digits.
}

fn read_position(reader: csv.Reader) -> Position {
  latitude = parse_degrees(cell(reader, "latitude"), 90.0)
    else fail bad_row(reader, "the latitude must be a number from -90 to 90")
  longitude = parse_degrees(cell(reader, "longitude"), 180.0)
    else fail bad_row(reader, "the longitude must be a number from -180 to 180")
  Position { latitude, longitude }
}

fn parse_degrees(text: Str, limit: F64) -> Degrees? {
  number = try text.to_float()
  if number.abs() <= limit { Degrees.from_float(number, :half_even) } else { none }
}

fn read_accuracy(reader: csv.Reader) -> Accuracy? {
  written = cell(reader, "accuracy")
  if looks_empty(written) { return none }
  parse_accuracy(written)
    else fail bad_row(reader, "the accuracy must be a whole number of metres from 0 to 100000")
}

fn parse_accuracy(text: Str) -> Accuracy? { Accuracy.of(try text.parse_digits(10)) }
