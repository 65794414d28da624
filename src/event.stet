// The things that can happen to the collection. Archive.apply says what each one does.
import time { Date }
import ./span { Span }

// The `purpose` of a lend may also be a use. That of a permit or a withdrawal may not.
pub type Event =
  | permit(passage: Text, purpose: Text, custodian: Text, last_day: Date?)
  | withdraw(passage: Text, purpose: Text?, custodian: Text)  // none is every purpose
  | close(passage: Text, term: Text, last_day: Date?)         // none is the term's usual length
  | reopen(passage: Text, term: Text, custodians: List<Text>)
  | death(person: Text)
  | step_down(passage: Text, custodian: Text)
  | succession(passage: Text, from: Text, heirs: List<Text>)
  | dispute(passage: Text, claimants: List<Text>)
  | settle(passage: Text, custodians: List<Text>)
  | lend(label: Text, recording: Text, excerpt: Span?, purpose: Text, borrower: Text)
  | lend_passages(label: Text, recording: Text, passages: List<Text>, purpose: Text, borrower: Text)
  | take_back(label: Text)
  | accept(community: Text, use: Text, terms: List<Text>)
  | decline(community: Text, use: Text)

// Whether the event is about the custody of this passage, which it names.
internal spec fn Event.is_about(self, name: Str) -> Bool {
  match self {
    :permit(passage, _, _, _)
      | :withdraw(passage, _, _)
      | :close(passage, _, _)
      | :reopen(passage, _, _) => passage == name
    :step_down(passage, _)
      | :succession(passage, _, _)
      | :dispute(passage, _)
      | :settle(passage, _) => passage == name
    :lend(_, _, _, _, _) | :lend_passages(_, _, _, _, _) | :take_back(_) => false
    :death(_) | :accept(_, _, _) | :decline(_, _) => false
  }
}

// Whether the event is this community's accept or decline of this use.
pub spec fn Event.is_word_on(self, community: Str, use: Str) -> Bool {
  match self {
    :accept(by, about, _) | :decline(by, about) => by == community and about == use
    else => false
  }
}
