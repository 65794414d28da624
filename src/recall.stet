// Which copies have to come back.
import ./archive { Archive, Loan }
import ./availability { Availability, excerpt_availability, may_use_all, says_whom_to_ask }
import ./span { Span, merge }

// `availability` is that of what's on the copy, for the purpose that it was lent for.
pub data Recall { label: Text, loan: Loan, availability: Availability }

// The copy's excerpt, or all of each passage that it names.
pub spec fn spans_on(archive: Archive, loan: Loan) -> [Span] {
  match loan.contents {
    :excerpt(span) => [span]
    :passages(names) => names.filter_map(name => archive.catalog.passages.get(name)?.span)
  }
}

// Every second on the copy may still be used for the purpose that it was lent for.
pub spec fn may_keep(archive: Archive, loan: Loan) -> Bool {
  may_use_all(archive, loan.recording, loan.purpose, spans_on(archive, loan))
}

// It says whom to ask, for the copy's own contents and purpose.
pub spec fn is_explained(archive: Archive, recall: Recall) -> Bool {
  (loan, found) = (recall.loan, recall.availability)
  says_whom_to_ask(found, archive, loan.recording, spans_on(archive, loan), loan.purpose)
}

// Returns the copies that are out on the archive's day and hold anything closed, oldest loan first.
pub fn recalls(archive: Archive) -> List<Recall> {
  claim every label, loan in archive.loans {
    may_keep(archive, loan) or any recall in result { recall.label == label }
  }

  claim every recall in result {
    archive.loans.get(recall.label) == recall.loan and not may_keep(archive, recall.loan)
  }

  claim every recall in result { is_explained(archive, recall) }
  claim every i in 1..result.size { result[i - 1].loan.lent_on <= result[i].loan.lent_on }

  archive.loans
    .filter_map((label, loan) => recall_of(archive, label, loan))
    .sorted_by(recall => (recall.loan.lent_on, recall.label[..]))
}

fn recall_of(archive: Archive, label: Str, loan: Loan) -> Recall? {
  require archive.catalog.recordings.has(loan.recording)
  claim (result is none) == may_keep(archive, loan)
  claim if result is some(recall) { recall.label == label and recall.loan == loan }
  claim if result is some(recall) { is_explained(archive, recall) }

  // A copy is judged by its seconds, since they may also be in a passage that it doesn't name.
  excerpts: List<Span> = match loan.contents {
    :excerpt(span) => [span]
    :passages(names) => merge(names.map(name => archive.catalog.passages[name].span))
  }

  availability = excerpt_availability(archive, loan.recording, excerpts, loan.purpose)
  if availability.stretches.all(stretch => stretch.access is :open) { return none }
  Recall { label, loan, availability }
}
