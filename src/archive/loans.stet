// The copies that are out.
part of archive

// What a copy holds of its recording.
pub type Contents =
  | excerpt(Span)
  | passages(List<Text>)  // each from its start to its end, named once and in the order declared

// A copy that's out. Its `purpose` may also be a use.
pub data Loan { recording: Text, contents: Contents, purpose: Text, borrower: Text, lent_on: Date }

// A copy goes on the books as it was entered, and comes off when it's taken back.
spec fn records_its_loan(now: Archive, event: Event) -> Bool {
  lent_on = now.day
  match event {
    :lend(label, recording, excerpt, purpose_or_use, borrower) => {
      whole = Span { start: 0, end: now.catalog.recordings[recording].seconds }
      contents = Contents.excerpt(excerpt else whole)
      now.loans.get(label)
        == Loan { recording, contents, purpose: purpose_or_use, borrower, lent_on }
    }
    :lend_passages(label, recording, named, purpose_or_use, borrower) => {
      loan = now.loans.get(label) else return false
      contents = loan.contents
      loan == Loan { recording, contents, purpose: purpose_or_use, borrower, lent_on }
        and contents is :passages(held)
        and every name: Text { held.has(name) == named.has(name) }
    }
    :take_back(label) => not now.loans.has(label)
    else => true
  }
}

// No other copy goes on the books or comes off, and no loan is altered.
spec fn keeps_other_loans(now: Archive, was: Archive, event: Event) -> Bool {
  (every label, _ in now.loans {
    was.loans.has(label)
      or (event is :lend(lent, _, _, _, _) | :lend_passages(lent, _, _, _, _) and lent == label)
  })
    and every label, loan in was.loans {
      now.loans.get(label) == loan or (event is :take_back(returned) and returned == label)
    }
}

// A copy of something closed isn't refused. It's out either way, and has to reach the recall list.
fn Archive.lend(edit self, label: Str, take loan: Loan) {
  proved require if loan.contents is :passages(names) {
    @catalog.are_passages_of(loan.recording, names)
  }

  if @loans.has(label) { fail Refusal.already_out(label) }
  if loan.contents is :excerpt(span) { @catalog.check_within(loan.recording, span) }
  @catalog.check_purpose_or_use(@catalog.recording(loan.recording), loan.purpose)
  @loans[label] = loan
}
