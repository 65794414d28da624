// Positions in a recording.

// A number of whole seconds from the start of a recording.
pub type Second = Int where it >= 0

// The seconds from `start` up to `end`, which isn't included. So two spans that meet don't overlap.
pub data Span { start: Second, end: Second } where start < end

pub fn Span.has(self, second: Int) -> Bool { @start <= second < @end }

pub fn Span.overlaps(self, other: Span) -> Bool { @start < other.end and other.start < @end }

pub fn Span.overlaps_any(self, others: [Span]) -> Bool {
  claim result == any second in @start..@end { is_in_any(others, second) }

  prove every other in others {
    if @overlaps(other) { is_in_any(others, max(@start, other.start)) }
  }

  others.any(other => @overlaps(other))
}

pub spec fn is_in_any(spans: [Span], second: Int) -> Bool {
  any span in spans { span.start <= second < span.end }
}

// The spans are in order, with at least a second between each and the next.
pub spec fn are_apart(spans: [Span]) -> Bool {
  every i in 1..spans.size { spans[i - 1].end < spans[i].start }
}

// Returns the same seconds in order, with spans that overlap or meet joined into one.
pub fn merge(spans: [Span]) -> List<Span> {
  claim every second: Int { is_in_any(result, second) == is_in_any(spans, second) }
  claim are_apart(result)

  sorted = spans.sorted_by(span => span.start)
  var merged = List<Span>()
  for at, span in sorted {
    invariant every second: Int { is_in_any(merged, second) == is_in_any(sorted[..at], second) }
    invariant if merged.last() is some(last) {
      every later in sorted[at..] { last.start <= later.start }
    }

    if edit merged.last() is some(last) and span.start <= last.end {
      last.end = max(last.end, span.end)
    } else {
      merged.push(span)
    }
  }

  merged
}

Span is Shown {
  fn text(self) -> Text { "{format_position(@start)}-{format_position(@end)}" }
}

// Reads a span such as 1:30-4:05.
pub fn Span.parse(text: Str) -> Span? {
  (before, after) = text.cut('-')
  start = try parse_position(before)
  end = try parse_position(try after)
  if start < end { Span { start, end } } else { none }
}

// Writes M:SS, or H:MM:SS from the first hour on.
pub fn format_position(position: Second) -> Text {
  (minutes, seconds) = (position / 60, (position % 60).zero_pad(2))
  if minutes < 60 { return "{minutes}:{seconds}" }
  "{minutes / 60}:{(minutes % 60).zero_pad(2)}:{seconds}"
}

// Reads M:SS or H:MM:SS. The first number can be of any size, as in 90:00.
pub fn parse_position(text: Str) -> Second? {
  parts = text.split(':').list()
  if not 2 <= parts.size <= 3 { return none }

  var total = try Int.of(try parts[0].parse_digits(10))
  for part in parts[1..] {
    sixtieths = try part.parse_digits(10)
    if part.size != 2 or sixtieths >= 60 { return none }
    total = try (try total.checked_mul(60)).checked_add(Int(sixtieths))
  }

  Second.of(total)
}
