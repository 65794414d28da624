// The copies that are out.
part of archive

// What a copy holds of its recording.
pub type Contents =
  | excerpt(Span)
  | passages(List<Text>)  // each from its start to its end, named once and in the order declared

// A copy that's out. Its `purpose` may also be a use.
pub data Loan { recording: Text, contents: Contents, purpose: Text, borrower: Text, lent_on: Date }

// A copy of something closed isn't refused. It's out either way, and has to reach the recall list.
fn Archive.lend(edit self, label: Str, take loan: Loan) {
  proved require if loan.contents is :passages(names) {
    @catalog.are_passages_of(loan.recording, names)
  }

  if @loans.has(label) { fail Refusal.already_out(label) }
  if loan.contents is :excerpt(span) { @catalog.check_within(loan.recording, span) }
  @catalog.check_purpose_or_use(@catalog.recording(loan.recording), loan.purpose)
  @loans[label] = loan
}
