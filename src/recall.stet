// Which copies have to come back.
import ./archive { Archive, Loan }
import ./availability { Availability, excerpt_availability, may_use, may_use_all, says_whom_to_ask }
import ./span { Span, are_apart, is_in_any, merge }
import ./stretches { are_in_order, is_covered }

// `availability` is that of what's on the copy, for the purpose or use that it was lent for.
pub data Recall { label: Text, loan: Loan, availability: Availability }

// The copy's excerpt, or all of each passage that it names.
pub spec fn spans_on(archive: Archive, loan: Loan) -> [Span] {
  match loan.contents {
    :excerpt(span) => [span]
    :passages(names) => names.filter_map(name => archive.catalog.passages.get(name)?.span)
  }
}

// Every second on the copy may still be used for the purpose or use that it was lent for.
pub spec fn may_keep(archive: Archive, loan: Loan) -> Bool {
  may_use_all(archive, loan.recording, loan.purpose, spans_on(archive, loan))
}

// It says whom to ask, for the copy's own contents and purpose.
pub spec fn is_explained(archive: Archive, recall: Recall) -> Bool {
  (loan, found) = (recall.loan, recall.availability)
  says_whom_to_ask(found, archive, loan.recording, spans_on(archive, loan), loan.purpose)
}

// Its stretches have each second of the copy once, in order, and say whether it may be used.
pub spec fn shows_the_copy(archive: Archive, recall: Recall) -> Bool {
  opaque

  (loan, stretches) = (recall.loan, recall.availability.stretches)
  are_in_order(stretches)
    and (every second: Int {
      is_covered(stretches, second) == is_in_any(spans_on(archive, loan), second)
    })
    and every stretch in stretches {
      every second in stretch.span.start..stretch.span.end {
        (stretch.access is :open) == may_use(archive, loan.recording, loan.purpose, second)
      }
    }
}

// What `may_keep` comes to for a copy of named passages that's out.
pub proof fn only_passages_recall(archive: Archive, label: Text, loan: Loan, names: List<Text>) {
  require archive.loans.get(label) == loan and loan.contents == :passages(names)

  // No family's closed passage stays out on a copy that names it.
  claim if any name in names { not archive.is_open(name, loan.purpose) } {
    not may_keep(archive, loan)
  }

  // It takes a closed passage that shares a second with a named one, so a pause is never enough.
  claim may_keep(archive, loan) == every name in names {
    every other, passage in archive.catalog.passages {
      if passage.recording == loan.recording
          and passage.span.overlaps(archive.catalog.passages[name].span) {
        archive.is_open(other, loan.purpose)
      }
    }
  }

  spec passages = archive.catalog.passages
  prove archive.catalog.are_passages_of(loan.recording, names)

  // Two passages that overlap share the later one's first second.
  prove every name in names {
    every other, passage in passages {
      first = max(passage.span.start, passages[name].span.start)
      if passage.recording == loan.recording and passage.span.overlaps(passages[name].span) {
        is_in_any(spans_on(archive, loan), first)
          and if may_use(archive, loan.recording, loan.purpose, first) {
            archive.is_open(other, loan.purpose)
          }
      }
    }
  }
}

// Returns the copies that are out on the archive's day and hold anything closed, oldest loan first.
pub fn recalls(archive: Archive) -> List<Recall> {
  claim every label, loan in archive.loans {
    may_keep(archive, loan) or any recall in result { recall.label == label }
  }

  claim every recall in result {
    archive.loans.get(recall.label) == recall.loan and not may_keep(archive, recall.loan)
  }

  claim every recall in result {
    is_explained(archive, recall) and shows_the_copy(archive, recall)
  }

  claim every i in 1..result.size { result[i - 1].loan.lent_on <= result[i].loan.lent_on }

  archive.loans
    .filter_map((label, loan) => recall_of(archive, label, loan))
    .sorted_by(recall => (recall.loan.lent_on, recall.label[..]))
}

fn recall_of(archive: Archive, label: Str, loan: Loan) -> Recall? {
  require archive.catalog.recordings.has(loan.recording)
  claim (result is none) == may_keep(archive, loan)
  claim if result is some(recall) { recall.label == label and recall.loan == loan }
  claim if result is some(recall) { is_explained(archive, recall) }
  claim if result is some(recall) { shows_the_copy(archive, recall) }

  // A copy is judged by its seconds, since they may also be in a passage that it doesn't name.
  excerpts = excerpts_on(archive, loan)
  availability = excerpt_availability(archive, loan.recording, excerpts, loan.purpose)
  if availability.stretches.all(stretch => stretch.access is :open) { return none }
  Recall { label, loan, availability }
}

fn excerpts_on(archive: Archive, loan: Loan) -> List<Span> {
  claim every second: Int {
    is_in_any(result, second) == is_in_any(spans_on(archive, loan), second)
  }

  claim are_apart(result)

  match loan.contents {
    :excerpt(span) => [span]
    :passages(names) => merge(names.map(name => archive.catalog.passages[name].span))
  }
}
