// These go through a whole file, so that they cover the rule that all rows have offsets or none do.
import ./reports { header, parse, problem_with }
import ./samples { exactly }

const span_on_line_2 = "line 2: this looks like a span of time. Give one time, write a span like "
  + "2026-10-17 07:00 to 11:00, or write a true UTC offset with a T after the date, like "
  + "2026-10-17T07:00-11:00"

fn clock(minutes: Int) -> Text { "{(minutes / 60).zero_pad(2)}:{(minutes % 60).zero_pad(2)}" }

test "a time needs a real date, and minutes if it has an hour" {
  time = each(
    "",
    "2026-10-17 08",
    "2026-10-17T08",
    "2026-10-17Z",
    "2026-02-30",
    "2026-02-30 08:00",
    "08:00",
    "17/10/2026 08:00",
  )
  expect problem_with("a,{time},0,0,") == "line 2: write the time like 2026-10-17 08:30"
}

test "an offset doesn't stand in for the minutes, at either end of a span" {
  time = each(
    "2026-10-17 07+01:00",
    "2026-10-17T07+01:00",
    "2026-10-17 07 +01:00",
    "2026-10-17 07-01:00",
    "2026-10-17 07+01:00 to 11+01:00",
    "2026-10-17 07:00+01:00 to 11+01:00",
  )
  expect problem_with("a,{time},0,0,") == "line 2: write the time like 2026-10-17 08:30"
  expect problem_with("a,2026-10-17 07:00{each("", " ")}+01:00,0,0,") == "none"
}

test "a time needs its minutes, however the rest is written and wherever it's used" {
  hour = each(0..=24)
  (date, minutes) = each(
    ("2026-10-17 ", ":00"),
    ("2026-10-17T", ":00"),
    ("2026-W42-6t", ":00"),
    ("2026-290 ", ":00:00"),
    ("20261017T", "00"),
  )
  zone = each("", "Z", "+01", "+0100", "+01:00", " +01:00", "-00:00", "Z[UTC]", "+01[GMT+01:00]")
  offset = if zone.is_empty() { "" } else { "Z" }
  (first, last) = ("2026-10-16T00:00{offset}", "2026-10-19T00:00{offset}")
  pattern = each(
    "{date}TIME",
    "{date}TIME to {last}",
    "{first} to {date}TIME",
    "{date}00{minutes}{zone} to TIME",
  )
  row = "a,{pattern},0,0,"
  expect problem_with(row.replace("TIME", "{hour.zero_pad(2)}{zone}")).starts_with("line 2: ")

  // Without separators, a date and time is only taken with some offsets.
  if minutes != "00" or zone == "+01:00" {
    expect problem_with(row.replace("TIME", "{hour.zero_pad(2)}{minutes}{zone}")) == "none"
  }
}

test "offsets count when the clocks go back" {
  sightings = parse(header + "b,2026-10-25 01:10Z,0,0,\na,2026-10-25 01:50+01:00,0,0,")
  expect sightings[0].id == "a" and sightings[1].time.start - sightings[0].time.start == 20m
}

test "an offset counts exactly if some clock could have it, and is otherwise refused" {
  minutes = 15 * each(-95..=95)
  sign = if minutes < 0 { "-" } else { "+" }
  offset = "{sign}{(minutes.abs() / 60).zero_pad(2)}:{(minutes.abs() % 60).zero_pad(2)}"
  row = "a,1970-01-02T00:00{offset},0,0,"
  if -12 * 60 <= minutes <= 14 * 60 {
    expect parse(header + row)[0].time == exactly(Moment.epoch() + 24h - 1m * minutes)
  } else {
    expect problem_with(row) == "line 2: write the time like 2026-10-17 08:30"
  }
}

test "a span of time isn't read as an offset that no place has" {
  expect problem_with("a,2026-10-17 14:00-16:30,0,0,") == span_on_line_2
}

test "a morning's watch isn't read as a time zone" {
  watch = "a,2026-10-17 07:00-11:00,0,0,"
  expect problem_with(watch + each("", "\nb,2026-10-17 08:00-12:00,0,0,")) == span_on_line_2
  expect problem_with("b,2026-10-17 06:00,0,0,\n{watch}")
    .starts_with("line 3: this looks like a span")
}

test "a true offset isn't taken for a span" {
  (time, utc) = each(
    ("2026-10-17T07:00-11:00", "2026-10-17 18:00"),
    ("2026-10-17 07:00:00-11:00", "2026-10-17 18:00"),
    ("2026-10-17 09:30-05:00", "2026-10-17 14:30"),
    ("2026-10-17 05:00-05:00", "2026-10-17 10:00"),
    ("2026-10-17 07:00+11:00", "2026-10-16 20:00"),
  )
  rows = parse("{header}a,{time},0,0,\nb,{utc}Z,0,0,")
  expect rows[0].time == rows[1].time
}

test "a span with a dash is noticed even if it leaves out minutes, or ends at midnight" {
  span = each("07:00-11", "07-11:00", "22:00-24:00")
  expect problem_with("a,2026-10-17 {span},0,0,") == span_on_line_2
  expect problem_with("a,2026-10-17 07:00-07,0,0,") == "none"
  expect problem_with("a,2026-10-17 11-07:00,0,0,")
    == "line 2: write the time like 2026-10-17 08:30"
}

// The ways to write a time with an offset.
table TimeForm | pattern: Str                        | has_seconds_or_t: Bool {
  plain        | "1970-01-01 START±HH:MM"            | false
  spaced       | "1970-01-01 START ±HH:MM"           | false
  no_colon     | "1970-01-01 START±HHMM"             | false
  tagged       | "1970-01-01 START±HH:MM[Etc/GMT-1]" | false
  week_date    | "1970-W01-4 START±HH:MM"            | false
  with_t       | "1970-01-01TSTART±HH:MM"            | true
  small_t      | "1970-01-01tSTART±HH:MM"            | true
  spaced_t     | "1970-01-01TSTART ±HH:MM"           | true
  seconds      | "1970-01-01 START:00±HH:MM"         | true
  fraction     | "1970-01-01 START:00.0 ±HHMM"       | true
}

type MinuteOfDay = Int where 0 <= it <= 24 * 60
type OffsetMinutes = Int where 0 <= it <= 12 * 60

test "a time is refused just if it could be a span, and otherwise its offset counts" (
  drawn: MinuteOfDay,
  offset: OffsetMinutes,
) {
  (form, sign) = (each(TimeForm.all), each("-", "+"))
  start = each(drawn, max(offset - 1, 0), offset, 0, 24 * 60)
  time = form.pattern
    .replace("START", clock(start))
    .replace("±", sign)
    .replace("HH", (offset / 60).zero_pad(2))
    .replace("MM", (offset % 60).zero_pad(2))
  if sign == "-" and offset > start and not form.has_seconds_or_t {
    expect problem_with("a,{time},0,0,") == span_on_line_2
  } else {
    utc = if sign == "-" { start + offset } else { start - offset }
    expect parse("{header}a,{time},0,0,")[0].time == exactly(Moment.epoch() + 1m * utc)
  }
}

// The start and the end, in hours and minutes since 1970 began.
fn hours_of(time: Str) -> (Text, Text) {
  Span { start, end } = parse("{header}a,{time},0,0,")[0].time
  (clock(start.seconds() / 60), clock(end.seconds() / 60))
}

test hours_of {
  "1970-01-01 07:00 to 11:30"              => ("07:00", "11:30")
  "1970-01-01 07:00 to 07:00"              => ("07:00", "07:00")
  "1970-01-01 07:00\u{a0}TO  11:00:00"     => ("07:00", "11:00")
  "1970-01-01t22:00 to 24:00"              => ("22:00", "24:00")
  "1970-01-01 22:00 to 1970-01-02 02:00"   => ("22:00", "26:00")
  "1970-01-02 00:30+01:00 to 11:00+02:00"  => ("23:30", "33:00")
  "1970-01-01T07:00-11:00 to 09:00-11:00"  => ("18:00", "20:00")
  "1970-01-01 07:00Z to 1970-01-01T09:00Z" => ("07:00", "09:00")
  "1970-01-02"                             => ("24:00", "48:00")
  "1970-W01-5"                             => ("24:00", "48:00")
  "1970-01-02 to 1970-01-02"               => ("24:00", "48:00")
  "1970-01-02 to 1970-01-04"               => ("24:00", "96:00")
}

test "a span can't end before it starts" {
  time = each(
    "2026-10-17 22:00 to 02:00",
    "2026-10-17 24:00 to 02:00",
    "2026-10-18 to 2026-10-17",
    "2026-10-17 07:00Z to 07:30+01:00",
  )
  expect problem_with("a,{time},0,0,") == "line 2: the span ends before it starts"
}

test "a span can't have a date alone at just one end" {
  time =
    each("2026-10-17 to 11:00", "2026-10-17 to 2026-10-18 11:00", "2026-10-17 07:00 to 2026-10-18")
  expect problem_with("a,{time},0,0,")
    == "line 2: write both ends of the span as dates, or both as times"
}

test "offsets go on both ends or on neither, and a date alone has none" {
  time = each("07:00+01:00 to 11:00", "07:00 to 11:00Z")
  expect problem_with("a,2026-10-17 {time},0,0,")
    == "line 2: give a UTC offset for every time, or for none"
  expect problem_with("a,2026-10-17 07:00Z,0,0,\nb,2026-10-17,0,0,")
    == "line 3: give a UTC offset for every time, or for none"
}

test "each end of a span follows the rules for a time" {
  expect problem_with(
    "a,2026-10-17 {each("07:00-11:00 to 12:00-11:00", "06:00Z to 07:00-11:00")},0,0,"
  ) == span_on_line_2
  time = each(
    "07:00 to",
    "07:00 to 11",
    "07:00 to noon",
    "07:00 to 08:00 to 09:00",
    "07:00Z to 23:00+15:00",
  )
  expect problem_with("a,2026-10-17 {time},0,0,") == "line 2: write the time like 2026-10-17 08:30"
}
