// The words in which Archive.apply and History.on claim that a restriction lasts: what begins each
// kind, and what may end it. Only proofs use them.
import time { Date }
import ./catalog { Community }
import ./custody { Closure, Custody }
import ./event { Event }

// Something that keeps one passage closed.
pub spec type Restriction =
  | no_custodian
  | vacancy(former: Text)
  | dispute
  | closure(Closure)
  | withdrawal(purpose: Text)                       // binding anyone who has a place
  | own_withdrawal(custodian: Text, purpose: Text)  // binding this person
  | no_consent(purpose: Text, day: Date)
  | no_own_consent(person: Text, purpose: Text, day: Date)  // whether or not they have a place

pub spec fn Restriction.holds_in(self, custody: Custody) -> Bool {
  opaque

  match self {
    :no_custodian => custody.seats.is_empty()
    :vacancy(former) => custody.seats.get(former) is some(seat) and seat.is_vacant
    :dispute => not custody.claimants.is_empty()
    :closure(closure) => custody.closures.has(closure)
    :withdrawal(purpose) => custody.is_withdrawn(purpose)
    :own_withdrawal(custodian, purpose) =>
      custody.seats.get(custodian) is some(seat) and seat.wishes.has_withdrawn(purpose)
    :no_consent(purpose, day) => not custody.has_consent(purpose, day)
    :no_own_consent(person, purpose, day) =>
      not (custody.seats.get(person) is some(seat) and seat.wishes.allows(purpose, day))
  }
}

pub spec fn Restriction.is_lifted(self, was: Custody, now: Custody) -> Bool {
  @holds_in(was) and not @holds_in(now)
}

// Whether the event puts this restriction on the passage `name`, whose community has these terms.
// A death's restrictions depend on who has which place, so Archive.apply claims them apart.
pub spec fn Restriction.begins_with(
  self,
  event: Event,
  name: Str,
  terms: Community,
  day: Date,
) -> Bool {
  match (event, self) {
    (:step_down(passage, custodian), :vacancy(former)) => passage == name and custodian == former
    (:dispute(passage, _), :dispute) => passage == name
    (:close(passage, term, some(last)), :closure(closure)) => passage == name
      and closure == Closure { term, first_day: day, last_day: last }
    (:close(passage, term, none), :closure(closure)) => passage == name
      and terms.closures.get(term) is some(usual)
      and closure == usual.closure(term, day)
    (:withdraw(passage, withdrawn, _), :withdrawal(purpose)) =>
      passage == name and covers(withdrawn, purpose, terms)
    (:withdraw(passage, withdrawn, custodian), :own_withdrawal(person, purpose)) =>
      passage == name and custodian == person and covers(withdrawn, purpose, terms)
    else => false
  }
}

spec fn covers(withdrawn: Text?, purpose: Str, terms: Community) -> Bool {
  if withdrawn is some(named) { named == purpose } else { terms.purposes.has(purpose) }
}

// The only events that may lift this restriction from the passage `name`. A person's own withdrawal
// can also leave with their place, and then it binds whoever comes next.
pub spec fn Restriction.may_end_with(self, event: Event, name: Str) -> Bool {
  match (event, self) {
    (:settle(passage, _), :no_custodian | :vacancy(_) | :dispute) => passage == name
    (:succession(passage, from, _), :vacancy(former)) => passage == name and from == former
    (:reopen(passage, term, _), :closure(closure)) => passage == name and term == closure.term
    (:permit(passage, permitted, _, _), :withdrawal(purpose) | :no_consent(purpose, _)) =>
      passage == name and permitted == purpose
    (
      :permit(passage, permitted, custodian, _),
      :own_withdrawal(person, purpose) | :no_own_consent(person, purpose, _),
    ) => passage == name and custodian == person and permitted == purpose
    (:succession(passage, _, heirs), :no_own_consent(person, _, _)) =>
      passage == name and heirs.has(person)
    (:succession(passage, from, heirs), :own_withdrawal(person, _)) =>
      passage == name and from == person and not heirs.has(person)
    (:settle(passage, custodians), :own_withdrawal(person, _)) =>
      passage == name and not custodians.has(person)
    else => false
  }
}

// A passage is never open while a restriction on that purpose and day holds.
pub proof fn restriction_closes(
  restriction: Restriction,
  custody: Custody,
  purpose: Text,
  day: Date,
) {
  require restriction.holds_in(custody)
  require match restriction {
    :no_custodian | :vacancy(_) | :dispute => true
    :closure(closure) =>
      closure.first_day <= day and not (closure.last_day is some(last) and last < day)
    :withdrawal(about) | :own_withdrawal(_, about) => about == purpose
    :no_consent(about, on) => about == purpose and on == day
    :no_own_consent(person, about, on) =>
      custody.seats.has(person) and about == purpose and on == day
  }

  claim not custody.is_open(purpose, day)
}
