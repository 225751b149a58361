// Reads a time, a date or a span from a cell.
import unicode
import zone
import ./cells { BadCell }
import ./span { Span }

// Times with no offset are all read on one clock, so they can't be mixed with the others.
pub data WrittenSpan { span: Span, has_offsets: Bool }
data WrittenTime { moment: Moment, has_offset: Bool }

pub const mixed_offsets = BadCell { problem: "give a UTC offset for every time, or for none" }

const unreadable_time = BadCell { problem: "write the time like 2026-10-17 08:30" }

const span_with_dash = BadCell {
  problem: "this looks like a span of time. Give one time, write a span like "
    + "2026-10-17 07:00 to 11:00, or write a true UTC offset with a T after the date, like "
    + "2026-10-17T07:00-11:00",
}

// What can come between a date and its time of day.
const after_date = ascii_set(" Tt")

// Reads a time, a date, or two of either with "to" between them.
pub fn read_span(text: Str) -> WrittenSpan fails BadCell {
  words = unicode.words(text)
  (from, to) = if words.find_where(word => word.equals_no_case_ascii("to")) is some(at) {
    (words[..at].join(" "), words[at + 1..].join(" "))
  } else {
    (copy text, copy text)
  }

  match (parse_date(from), parse_date(to)) {
    (some(first), some(last)) => {
      midnights = span_between(first, last)
      WrittenSpan { span: Span { ..midnights, end: last + 24h }, has_offsets: false }
    }
    (none, none) => {
      (start, end) = (read_time(from), read_time(with_date(to, from)))
      if start.has_offset != end.has_offset { fail mixed_offsets }
      WrittenSpan { span: span_between(start.moment, end.moment), has_offsets: start.has_offset }
    }
    else => fail BadCell { problem: "write both ends of the span as dates, or both as times" }
  }
}

fn span_between(start: Moment, end: Moment) -> Span {
  if end < start { fail BadCell { problem: "the span ends before it starts" } }
  Span { start, end }
}

// Returns the midnight that begins the day, if the text is a date alone.
fn parse_date(text: Str) -> Moment? {
  if text.find_in(after_date) is not none { return none }
  without_offset(try zone.parse_iso8601(text))
}

// An end that has no date takes the one that its start is written with, which may not be UTC's.
fn with_date(end: Str, start: Str) -> Text {
  if zone.parse_iso8601(end) is none and start.find_in(after_date) is some(at) {
    "{start[..=at]}{end}"
  } else {
    end
  }
}

// A time is ISO 8601, less the forms that the four rules below refuse. The rule about spans comes
// first because it has better advice for a text that breaks another too, such as 14:00-16:30.
fn read_time(text: Str) -> WrittenTime {
  if looks_like_span(text) { fail span_with_dash }
  if lacks_minutes(text) or lacks_colon(text) { fail unreadable_time }

  parsed = zone.parse_iso8601(text) else fail unreadable_time
  offset = parsed.offset
    else return WrittenTime { moment: without_offset(parsed), has_offset: false }
  if no_clock_has(Duration.from_seconds(offset)) { fail unreadable_time }
  WrittenTime { moment: parsed.moment() else fail unreadable_time, has_offset: true }
}

// "2026-10-17 07:00-11:00" is more likely a morning's watch than a time 11 hours behind UTC. This
// goes by the text, since a parsed time doesn't say whether it had seconds or a T.
fn looks_like_span(text: Str) -> Bool {
  (untagged, _) = text.cut('[')  // A zone's name may follow the offset.
  (_, some(times)) = untagged.cut(' ') else return false
  (start, some(end)) = times.cut('-') else return false
  minute_of_day(start) is some(from) and minute_of_day(end) is some(to) and to > from
}

// An hour alone would be read as its first minute, which is more exact than the observer was.
fn lacks_minutes(text: Str) -> Bool {
  at = text.find_in(after_date) else return true
  text[at + 1..].get(2) is not some(':' | '0'..='9')  // This is what follows the hour's two digits.
}

// This isn't covered by `lacks_minutes`: 20261017T0700 has its minutes, and only this refuses it. A
// colon anywhere will do, so 20261017T0700+01:00 loads.
fn lacks_colon(text: Str) -> Bool { not text.contains(":") }

fn no_clock_has(offset: Duration) -> Bool { offset < -12h or offset > 14h }

// Reads 07:30, 0730 or 07, but not a time with seconds.
fn minute_of_day(text: Str) -> Int? {
  digits = text.trim().replace(":", "")
  if digits.size is not 2 | 4 { return none }
  number = Int(try digits.parse_digits(10))
  if digits.size == 2 { 60 * number } else { 60 * (number / 100) + number % 100 }
}

// The one clock is UTC's.
fn without_offset(parsed: zone.ParsedTime) -> Moment {
  local = parsed.local_time()
  local.date.at(local.time)
}
