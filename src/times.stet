// Reads a time, a date or a span from a cell.
import unicode
import zone
import ./cells { BadCell }
import ./span { Span }

pub const offset_advice = "give a UTC offset for every time, or for none"

const span_advice = "this looks like a span of time. Give one time, write a span like "
  + "2026-10-17 07:00 to 11:00, or write a true UTC offset with a T after the date, like "
  + "2026-10-17T07:00-11:00"

// Reads a time, a date, or two of either with "to" between them. Also says whether it has offsets.
pub fn read_span(text: Str) -> (Span, Bool) {
  words = unicode.words(text)
  (from, to) = if words.find_where(word => word.equals_no_case_ascii("to")) is some(at) {
    (words[..at].join(" "), words[at + 1..].join(" "))
  } else {
    (copy text, copy text)
  }

  match (parse_date(from), parse_date(to)) {
    (some(first), some(last)) => {
      midnights = span_between(first, last)
      (Span { ..midnights, end: last + 24h }, false)
    }
    (none, none) => {
      (start, has_offset) = read_time(from)
      (end, end_has_offset) = read_time(with_date(to, from))
      if has_offset != end_has_offset { fail BadCell { problem: offset_advice } }
      (span_between(start, end), has_offset)
    }
    else => fail BadCell { problem: "write both ends of the span as dates, or both as times" }
  }
}

fn span_between(start: Moment, end: Moment) -> Span {
  if end < start { fail BadCell { problem: "the span ends before it starts" } }
  Span { start, end }
}

// What can come between a date and its time of day.
const after_date = ascii_set(" Tt")

// Returns the midnight that begins the day, if the text is a date alone.
fn parse_date(text: Str) -> Moment? {
  if text.find_in(after_date) is not none { return none }
  local = (try zone.parse_iso8601(text)).local_time()
  local.date.at(local.time)
}

// An end that has no date takes the one that its start is written with, which may not be UTC's.
fn with_date(end: Str, start: Str) -> Text {
  if zone.parse_iso8601(end) is none and start.find_in(after_date) is some(at) {
    "{start[..=at]}{end}"
  } else {
    end
  }
}

fn read_time(text: Str) -> (Moment, Bool) {
  if looks_like_span(text) { fail BadCell { problem: span_advice } }
  parse_time(text) else fail BadCell { problem: "write the time like 2026-10-17 08:30" }
}

// "2026-10-17 07:00-11:00" is more likely a morning's watch than a time 11 hours behind UTC. This
// goes by the text, since a parsed time doesn't say whether it had seconds or a T.
fn looks_like_span(text: Str) -> Bool {
  (untagged, _) = text.cut('[')  // A zone's name may follow the offset.
  (_, some(times)) = untagged.cut(' ') else return false
  (start, some(end)) = times.cut('-') else return false
  minute_of_day(start) is some(from) and minute_of_day(end) is some(to) and to > from
}

// Reads 07:30, 0730 or 07, but not a time with seconds.
fn minute_of_day(text: Str) -> Int? {
  digits = text.trim().replace(":", "")
  if digits.size is not 2 | 4 { return none }
  number = Int(try digits.parse_digits(10))
  if digits.size == 2 { 60 * number } else { 60 * (number / 100) + number % 100 }
}

// Also says whether the time has an offset. Those that don't are all read on one clock.
fn parse_time(text: Str) -> (Moment, Bool)? {
  // One with no colon at all, such as 20261017T0700, is refused even if it has minutes.
  if not text.contains(":") or not has_minutes(text) { return none }
  parsed = try zone.parse_iso8601(text)
  if parsed.offset is some(seconds) {
    // No clock is further from UTC than this.
    if not (-12h <= Duration.from_seconds(seconds) <= 14h) { return none }
    return (try parsed.moment(), true)
  }

  local = parsed.local_time()
  (local.date.at(local.time), false)
}

// An hour alone would be read as its first minute, which is more exact than the observer was.
fn has_minutes(text: Str) -> Bool {
  at = text.find_in(after_date) else return false
  text[at + 1..].get(2) is some(':' | '0'..='9')  // This is what follows the hour's two digits.
}
