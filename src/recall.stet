// Which copies have to come back.
import ./archive { Archive, Loan }
import ./availability { Availability, excerpt_availability, may_use, says_whom_to_ask }

// `availability` is that of the excerpt on the copy, for the purpose that it was lent for.
pub data Recall { label: Text, loan: Loan, availability: Availability }

// Every second on the copy may still be used for the purpose that it was lent for.
pub spec fn may_keep(archive: Archive, loan: Loan) -> Bool {
  every second in loan.excerpt.start..loan.excerpt.end {
    may_use(archive, loan.recording, loan.purpose, second)
  }
}

// It says whom to ask, for the copy's own excerpt and purpose.
pub spec fn is_explained(archive: Archive, recall: Recall) -> Bool {
  (loan, found) = (recall.loan, recall.availability)
  says_whom_to_ask(found, archive, loan.recording, [loan.excerpt], loan.purpose)
}

// Returns the copies that are out on the archive's day and hold anything closed, oldest loan first.
pub fn recalls(archive: Archive) -> List<Recall> {
  claim every label, loan in archive.loans {
    may_keep(archive, loan) or any recall in result { recall.label == label }
  }

  claim every recall in result {
    archive.loans.get(recall.label) == recall.loan and not may_keep(archive, recall.loan)
  }

  claim every recall in result { is_explained(archive, recall) }
  claim every i in 1..result.size { result[i - 1].loan.lent_on <= result[i].loan.lent_on }

  archive.loans
    .filter_map((label, loan) => recall_of(archive, label, loan))
    .sorted_by(recall => (recall.loan.lent_on, recall.label[..]))
}

fn recall_of(archive: Archive, label: Str, loan: Loan) -> Recall? {
  require archive.catalog.recordings.has(loan.recording)
  claim (result is none) == may_keep(archive, loan)
  claim if result is some(recall) { recall.label == label and recall.loan == loan }
  claim if result is some(recall) { is_explained(archive, recall) }

  availability = excerpt_availability(archive, loan.recording, [loan.excerpt], loan.purpose)
  if availability.stretches.all(stretch => stretch.access is :open) { return none }
  Recall { label, loan, availability }
}
