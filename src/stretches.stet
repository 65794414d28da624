// Divides a recording into open and closed stretches, given which of its passages are open.
import ./span { Span, are_apart, is_in_any }

// Whether one passage may be used, for the purpose and on the day that were asked about.
pub data Ruling { passage: Text, span: Span, is_open: Bool }

pub type Access =
  | open
  | closed(passages: List<Text>)  // the passages here that may not be used
  | unassigned                    // closed too, since it's in no passage and so has no custodian

pub data Stretch { span: Span, access: Access }

// The stretches follow one another from `start` to `end`, with no gap and no overlap.
pub spec fn covers_exactly(stretches: [Stretch], start: Int, end: Int) -> Bool {
  if stretches.is_empty() { return start == end }
  stretches[0].span.start == start
    and stretches[stretches.size - 1].span.end == end
    and every i in 1..stretches.size { stretches[i - 1].span.end == stretches[i].span.start }
}

// The stretches are in order of position, and no second is in two of them.
pub spec fn are_in_order(stretches: [Stretch]) -> Bool {
  every i in 1..stretches.size { stretches[i - 1].span.end <= stretches[i].span.start }
}

pub spec fn is_covered(stretches: [Stretch], second: Int) -> Bool {
  any stretch in stretches { stretch.span.start <= second < stretch.span.end }
}

// A second may be used if it's in a passage, and every passage that it's in is open.
pub spec fn is_usable(rulings: [Ruling], second: Int) -> Bool {
  (any ruling in rulings { ruling.span.start <= second < ruling.span.end })
    and every ruling in rulings {
      if ruling.span.start <= second < ruling.span.end { ruling.is_open }
    }
}

pub spec fn is_assigned(rulings: [Ruling], second: Int) -> Bool {
  any ruling in rulings { ruling.span.start <= second < ruling.span.end }
}

// Returns the stretches of each excerpt in turn, and none for what's between the excerpts.
pub fn divide_each(excerpts: [Span], rulings: [Ruling]) -> List<Stretch> {
  claim every second: Int { is_covered(result, second) == is_in_any(excerpts, second) }
  claim if are_apart(excerpts) { are_in_order(result) }
  claim if excerpts is [whole] { covers_exactly(result, whole.start, whole.end) }
  claim every stretch in result {
    every second in stretch.span.start..stretch.span.end {
      (stretch.access is :open) == is_usable(rulings, second)
    }
  }

  claim result.all(stretch => stretch.access is :open) == every second: Int {
    if is_in_any(excerpts, second) { is_usable(rulings, second) }
  }

  claim result.all(stretch => stretch.access is not :unassigned) == every second: Int {
    if is_in_any(excerpts, second) { is_assigned(rulings, second) }
  }

  var stretches = List<Stretch>()
  for at, excerpt in excerpts {
    invariant if at == 0 {
      stretches.is_empty()
    } else {
      stretches.last()?.span.end == excerpts[at - 1].end
    }

    stretches += divide(excerpt, rulings)
  }

  stretches
}

// Returns the stretches of `whole` in order. Each is as long as it can be.
fn divide(whole: Span, rulings: [Ruling]) -> List<Stretch> {
  claim covers_exactly(result, whole.start, whole.end)
  claim every second: Int {
    is_covered(result, second) == (whole.start <= second < whole.end)
  }

  claim every stretch in result {
    every second in stretch.span.start..stretch.span.end {
      (stretch.access is :open) == is_usable(rulings, second)
    }
  }

  claim result.all(stretch => stretch.access is :open)
    == every second in whole.start..whole.end { is_usable(rulings, second) }

  claim result.all(stretch => stretch.access is not :unassigned)
    == every second in whole.start..whole.end { is_assigned(rulings, second) }

  var stretches = List<Stretch>(), at = whole.start
  while at < whole.end {
    invariant at <= whole.end and covers_exactly(stretches, whole.start, at)
    invariant every second: Int {
      is_covered(stretches, second) == (whole.start <= second < at)
    }

    invariant every stretch in stretches {
      every second in stretch.span.start..stretch.span.end {
        (stretch.access is :open) == is_usable(rulings, second)
      }
    }

    invariant stretches.all(stretch => stretch.access is :open)
      == every second in whole.start..at { is_usable(rulings, second) }

    invariant stretches.all(stretch => stretch.access is not :unassigned)
      == every second in whole.start..at { is_assigned(rulings, second) }

    end = next_edge(rulings, at, whole.end)
    access = access_at(rulings, at)
    if edit stretches.last() is some(last) and last.access == access {
      last.span.end = end
    } else {
      stretches.push(Stretch { span: Span { start: at, end }, access })
    }

    at = end
  }

  stretches
}

// Returns the next position at which a passage starts or ends, or `limit` if that comes first.
fn next_edge(rulings: [Ruling], after: Int, limit: Int) -> Int {
  require after < limit
  claim after < result <= limit
  claim every ruling in rulings {
    not after < ruling.span.start < result and not after < ruling.span.end < result
  }

  var edge = limit
  for ruling in rulings {
    if after < ruling.span.start < edge { edge = ruling.span.start }
    if after < ruling.span.end < edge { edge = ruling.span.end }
  }

  edge
}

fn access_at(rulings: [Ruling], second: Int) -> Access {
  claim (result is :open) == is_usable(rulings, second)
  claim (result is :unassigned) == not is_assigned(rulings, second)

  if not rulings.any(ruling => ruling.span.has(second)) { return :unassigned }
  closed = rulings.filter(ruling => ruling.span.has(second) and not ruling.is_open)
  if closed.is_empty() { :open } else { :closed(closed.map(ruling => ruling.passage)) }
}
