// The reasons for which the library refuses an entry or a question.

pub type Refusal = not_a_custodian(person: Text) | ends_before_it_starts

Refusal is Shown {
  fn text(self) -> Text {
    match self {
      :not_a_custodian(person) => "{person} isn't a custodian of this passage on that day"
      :ends_before_it_starts => "the last day is before the entry's own date"
    }
  }
}
