// The reasons for which the library refuses an entry or a question.
import ./span { Second, format_position }

pub type Kind = community | purpose | use | closure | person | recording | passage

pub type Refusal =
  | not_a_custodian(person: Text)
  | ends_before_it_starts
  | nobody_named
  | no_term_named
  | no_passage_named
  | own_place_is_vacant(person: Text)
  | in_dispute
  | nothing_to_settle
  | not_closed(term: Text)
  | needs_every_custodian
  | unknown(kind: Kind, name: Text)
  | duplicate(kind: Kind, name: Text)
  | unknown_term(community: Text, term: Text)
  | past_the_end(recording: Text, length: Second)
  | not_in_recording(passage: Text, recording: Text)
  | empty_recording
  | has_died(person: Text)
  | already_out(label: Text)
  | not_out(label: Text)

Refusal is Shown {
  fn text(self) -> Text {
    match self {
      :not_a_custodian(person) => "{person} isn't a custodian of this passage on that day"
      :ends_before_it_starts => "the last day is before the entry's own date"
      :nobody_named => "at least one person has to be named"
      :no_term_named => "at least one term has to be named"
      :no_passage_named => "at least one passage has to be named"
      :own_place_is_vacant(person) =>
        "{person} left another place in this passage, whose succession has to come first"
      :in_dispute => "the passage is disputed, so only a settlement can change its custodians"
      :nothing_to_settle => "the passage has custodians, and isn't disputed on that day"
      :not_closed(term) => "the passage isn't closed for {term} on that day"
      :needs_every_custodian =>
        "a closure is lifted only by all of the passage's custodians, with no vacancy or dispute"
      :unknown(kind, name) => "there's no {kind.name} named {name}"
      :duplicate(kind, name) => "there's already a {kind.name} named {name}"
      :unknown_term(community, term) => "{community} has no such term as {term}"
      :past_the_end(recording, length) => "{recording} ends at {format_position(length)}"
      :not_in_recording(passage, recording) => "{passage} isn't a passage of {recording}"
      :empty_recording => "a recording has to last at least a second"
      :has_died(person) => "{person} has died by then"
      :already_out(label) => "the copy {label} is already out on that day"
      :not_out(label) => "the copy {label} isn't out on that day"
    }
  }
}
