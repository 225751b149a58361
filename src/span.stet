// When a bird was seen: at some moment from the start to the end, both included.
pub data Span { start: Moment, end: Moment } where start <= end

pub fn Span.is_exact(self) -> Bool { @start == @end }

pub fn Span.length(self) -> Duration { @end - @start }

// The shortest time from a moment of one span to a moment of the other, which is 0 if they overlap.
pub fn gap(a: Span, b: Span) -> Duration {
  if a.end < b.start { return b.start - a.end }
  if b.end < a.start { a.start - b.end } else { 0s }
}

// The longest time from a moment of one span to a moment of the other, in either order.
pub fn longest_between(a: Span, b: Span) -> Duration { max(a.end - b.start, b.end - a.start) }
