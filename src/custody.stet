// Who speaks for one passage, what they've decided, and how that changes. The part says what it all
// comes to: whether the passage is open, and if not, why and whom to ask.
part custody/obstacles

import time { Date }
import ./refusal { Refusal }
import ./restriction { Restriction }
import ./wishes { Wish, Wishes, lasts_through }

// One custodian's place. A vacant one keeps its last custodian's name and wishes, for the
// successor.
pub data Seat { wishes: Wishes = Wishes {}, is_vacant: Bool = false }

// What becomes of a custodian's permissions when a successor takes over. Each community chooses.
pub type Inheritance = carry_on | lapse

// A time when the passage is closed for every purpose, such as a mourning period.
pub data Closure { term: Text, first_day: Date, last_day: Date? }

pub type Custody {
  pub readonly seats: Map<Text, Seat>,      // by the custodian's name
  pub readonly claimants: List<Text> = [],  // who has disputed the custodianship, if anyone
  pub readonly closures: List<Closure> = [],
}
  // A closure outlasts any change of custodians.
  claim every method except [reopen] {
    every closure in old @closures { @closures.has(closure) }
  }

  // Only a succession or a settlement makes someone a custodian.
  claim every method except [pass_on, settle] {
    every person: Text {
      if @is_held_by(person) { (old self).is_held_by(person) }
    }
  }

  // Nor does anything else give or take away a place.
  claim every method except [pass_on, settle] { has_same_places(self, old self) }

  // A vacancy isn't forgotten. Only a succession or a settlement ends it.
  claim every method except [pass_on, settle] {
    if @is_settled() { (old self).is_settled() }
  }

  // Only a settlement ends a dispute.
  claim every method except [settle] {
    if (old self).is_disputed() { @is_disputed() }
  }

  // Only a custodian's own choice gives consent or lifts a withdrawal.
  claim every method except [permit] {
    every purpose: Text {
      every day: Date {
        if @has_consent(purpose, day) { (old self).has_consent(purpose, day) }
      }
    }
  }
  claim every method except [permit] {
    every purpose: Text {
      if (old self).is_withdrawn(purpose) { @is_withdrawn(purpose) }
    }
  }

  // Nor does anything else loosen the wishes of someone who keeps a place.
  claim every method except [permit] {
    every name, was in old @seats {
      if @seats.get(name) is some(now) { now.wishes.is_as_strict_as(was.wishes) }
    }
  }

  // These four say which restrictions they may lift, and no other method lifts any.
  claim every method except [permit, pass_on, settle, reopen] {
    every restriction: Restriction { not restriction.is_lifted(old self, self) }
  }

// The passage has custodians, and every one of them permits this purpose on this day.
pub spec fn Custody.has_consent(self, purpose: Str, day: Date) -> Bool {
  not @seats.is_empty() and every _, seat in @seats { seat.wishes.allows(purpose, day) }
}

pub spec fn Custody.is_withdrawn(self, purpose: Str) -> Bool {
  any _, seat in @seats { seat.wishes.has_withdrawn(purpose) }
}

// The custodianship is neither vacant nor disputed.
pub spec fn Custody.is_settled(self) -> Bool {
  not @seats.is_empty() and @claimants.is_empty() and every _, seat in @seats { not seat.is_vacant }
}

pub spec fn Custody.is_open(self, purpose: Str, day: Date) -> Bool {
  @is_settled() and @has_consent(purpose, day) and every closure in @closures {
    day < closure.first_day or (closure.last_day is some(last) and last < day)
  }
}

// These people are its custodians, and no other place is held or vacant.
pub spec fn Custody.belongs_to(self, people: [Text]) -> Bool {
  (every person in people { @seats.has(person) })
    and every name, seat in @seats { people.has(name) and not seat.is_vacant }
}

pub spec fn has_same_places(now: Custody, was: Custody) -> Bool {
  every person: Text { now.seats.has(person) == was.seats.has(person) }
}

// There's such a place and no dispute, and no heir has left another place here vacant.
pub spec fn Custody.may_pass_on(self, from: Str, heirs: [Text]) -> Bool {
  @seats.has(from) and @claimants.is_empty() and not heirs.is_empty() and every heir in heirs {
    heir == from or not (@seats.get(heir) is some(seat) and seat.is_vacant)
  }
}

pub spec fn Custody.may_reopen(self, term: Str, people: [Text], day: Date) -> Bool {
  @is_settled()
    and @belongs_to(people)
    and any closure in @closures { closure.term == term and closure.covers(day) }
}

spec fn Closure.covers(self, day: Date) -> Bool {
  @first_day <= day and if @last_day is some(last) { day <= last }
}

// Each of the custodians is bound by every withdrawal that the passage had before, and has yet to
// permit anything.
spec fn Custody.starts_afresh_from(self, before: Custody) -> Bool {
  every _, seat in @seats {
    every purpose: Text {
      seat.wishes.has_withdrawn(purpose) == before.is_withdrawn(purpose)
        and every day: Date { not seat.wishes.allows(purpose, day) }
    }
  }
}

// The heir keeps every withdrawal, and keeps the permissions exactly if they carry on.
spec fn inherits(heir: Seat, from: Seat, inheritance: Inheritance) -> Bool {
  every purpose: Text {
    heir.wishes.has_withdrawn(purpose) == from.wishes.has_withdrawn(purpose) and every day: Date {
      heir.wishes.allows(purpose, day)
        == (inheritance is :carry_on and from.wishes.allows(purpose, day))
    }
  }
}

// The heirs have the place of `from`, and each is bound by its restrictions. A newcomer has the
// same wishes, less the permissions if those lapse.
pub spec fn has_passed_on(
  now: Custody,
  was: Custody,
  from: Str,
  heirs: [Text],
  inheritance: Inheritance,
) -> Bool {
  opaque

  was.seats.get(from) is some(left)
    and now.seats.has(from) == heirs.has(from)
    and every heir in heirs {
      now.seats.get(heir) is some(seat)
        and not seat.is_vacant
        and seat.wishes.is_as_strict_as(left.wishes)
        and (was.seats.has(heir) or inherits(seat, left, inheritance))
    }
}

// These people are the custodians. Unless they were already, they start afresh.
pub spec fn is_settled_on(now: Custody, was: Custody, custodians: [Text]) -> Bool {
  opaque

  now.belongs_to(custodians)
    and now.claimants.is_empty()
    and if was.belongs_to(custodians) {
      identical(now.seats, was.seats)
    } else {
      now.starts_afresh_from(was)
    }
}

// A passage starts with nothing permitted.
pub fn Custody.new(custodians: [Text]) -> Custody {
  claim result.belongs_to(custodians)
  claim every purpose: Text {
    every day: Date { not result.has_consent(purpose, day) }
  }

  claim every _, seat in result.seats { seat.wishes.by_purpose.is_empty() }

  Custody { seats: Map.of(custodians, name => (name, Seat {})) }
}

pub fn Custody.is_held_by(self, person: Str) -> Bool {
  claim result == any name, seat in @seats { name == person and not seat.is_vacant }

  @seats.get(person) is some(seat) and not seat.is_vacant
}

pub fn Custody.is_disputed(self) -> Bool {
  claim result == (@claimants.size > 0)

  not @claimants.is_empty()
}

// Replaces whatever this custodian's wish for the purpose was.
pub fn Custody.permit(edit self, custodian: Str, purpose: Str, on: Date, last_day: Date?) {
  claim succeeds == ((old self).is_held_by(custodian) and lasts_through(last_day, on))
  claim if fails { identical(self, old self) }
  claim if succeeds { @wish(custodian, purpose) == :permitted(last_day) }

  // It speaks for nobody else, and for no other purpose.
  claim every person: Text {
    every other: Text {
      (person == custodian and other == purpose)
        or @wish(person, other) == (old self).wish(person, other)
    }
  }

  claim every restriction: Restriction {
    if restriction.is_lifted(old self, self) {
      match restriction {
        :withdrawal(about) | :no_consent(about, _) => about == purpose
        :own_withdrawal(person, about) | :no_own_consent(person, about, _) =>
          person == custodian and about == purpose
        else => false
      }
    }
  }

  if not @is_held_by(custodian) { fail Refusal.not_a_custodian(custodian) }
  if not lasts_through(last_day, on) { fail Refusal.ends_before_it_starts }
  @seats[custodian].wishes.by_purpose[purpose] = :permitted(last_day)
}

// A purpose can be withdrawn even if it was never permitted, which records a refusal.
pub fn Custody.withdraw(edit self, custodian: Str, purposes: [Text], on: Date) {
  claim succeeds == (old self).is_held_by(custodian)
  claim if fails { identical(self, old self) }
  claim if succeeds {
    every purpose in purposes { @wish(custodian, purpose) is some(:withdrawn(_, _)) }
  }

  claim if succeeds {
    every purpose in purposes {
      Restriction.withdrawal(purpose).holds_in(self)
        and Restriction.own_withdrawal(custodian, purpose).holds_in(self)
        and @is_withdrawn(purpose)
        and every day: Date { not @has_consent(purpose, day) }
    }
  }

  if not @is_held_by(custodian) { fail Refusal.not_a_custodian(custodian) }
  edit wishes = @seats[custodian].wishes
  for purpose in purposes { wishes.by_purpose[purpose] = :withdrawn(custodian, on) }
}

// The custodian has died or stepped down.
pub fn Custody.vacate(edit self, custodian: Str) {
  claim succeeds == (old self).is_held_by(custodian)
  claim if succeeds { @seats.get(custodian) is some(seat) and seat.is_vacant }

  if not @is_held_by(custodian) { fail Refusal.not_a_custodian(custodian) }
  @seats[custodian].is_vacant = true
}

// Passes a place, vacant or not, to one or more heirs. A custodian who is among the heirs stays,
// and shares the place from now on.
pub fn Custody.pass_on(edit self, from: Str, heirs: [Text], inheritance: Inheritance) {
  claim succeeds == (old self).may_pass_on(from, heirs)
  claim if fails { identical(self, old self) }
  claim if succeeds { has_passed_on(self, old self, from, heirs, inheritance) }

  // Nobody but an heir becomes a custodian.
  claim every person: Text {
    if @is_held_by(person) { heirs.has(person) or (old self).is_held_by(person) }
  }

  // Any other place stays, vacant or not, as it was.
  claim every name, seat in old @seats {
    name == from or (@seats.get(name) is some(now) and now.is_vacant == seat.is_vacant)
  }

  claim every restriction: Restriction {
    if restriction.is_lifted(old self, self) {
      match restriction {
        :vacancy(former) => former == from
        :no_own_consent(person, _, _) => heirs.has(person) and not (old @seats).has(person)
        :own_withdrawal(person, _) => person == from and not heirs.has(from)
        else => false
      }
    }
  }

  if not @seats.has(from) { fail Refusal.not_a_custodian(from) }
  if @is_disputed() { fail Refusal.in_dispute }
  if heirs.is_empty() { fail Refusal.nobody_named }
  for heir in heirs {
    // Otherwise this would fill two places, though the family had decided on only one.
    if heir != from and @seats.get(heir) is some(seat) and seat.is_vacant {
      fail Refusal.own_place_is_vacant(heir)
    }
  }

  seats = passed_on(@seats, from, heirs, inheritance)
  prove seats.has(heirs[0]) and seats[heirs[0]].wishes.is_as_strict_as(@seats[from].wishes)
  @seats = seats
}

fn passed_on(
  seats: Map<Text, Seat>,
  from: Str,
  heirs: [Text],
  inheritance: Inheritance,
) -> Map<Text, Seat> {
  require seats.has(from)
  claim every heir in heirs {
    result.has(heir)
      and not result[heir].is_vacant
      and result[heir].wishes.is_as_strict_as(seats[from].wishes)
  }

  claim every name, seat in seats {
    name == from or (result.has(name) and result[name].wishes.is_as_strict_as(seat.wishes))
  }

  claim every name, seat in result { heirs.has(name) or identical(seats.get(name), seat) }
  claim every heir in heirs {
    seats.has(heir) or inherits(result[heir], seats[from], inheritance)
  }

  claim result.has(from) == heirs.has(from)

  var next = copy seats
  next.retain((name, _) => name != from)
  for heir in heirs {
    next[heir] = Seat { wishes: inherited_wishes(seats, from, heir, inheritance) }
  }

  next
}

fn inherited_wishes(
  seats: Map<Text, Seat>,
  from: Str,
  heir: Str,
  inheritance: Inheritance,
) -> Wishes {
  require seats.has(from)
  claim result.is_as_strict_as(seats[from].wishes)
  claim if seats.get(heir) is some(own) { result.is_as_strict_as(own.wishes) }
  claim seats.has(heir) or inherits(Seat { wishes: result }, seats[from], inheritance)

  legacy = match inheritance {
    :carry_on => seats[from].wishes
    :lapse => seats[from].wishes.withdrawals()
  }

  own = seats.get(heir) else return legacy
  if heir == from { own.wishes } else { own.wishes.joined(legacy) }
}

// Opens a dispute over who the custodians are, or adds claimants to the one that's open.
pub fn Custody.dispute(edit self, claimants: [Text]) {
  claim fails == claimants.is_empty()
  claim if fails { identical(self, old self) }
  claim if succeeds { @is_disputed() }
  claim every person: Text {
    @claimants.has(person) == ((old @claimants).has(person) or claimants.has(person))
  }

  if claimants.is_empty() { fail Refusal.nobody_named }
  for claimant in claimants { @claimants.push_unique(claimant) }
}

// Names the custodians of a passage that's disputed, or that has never had any. If they aren't
// those it had, the earlier permissions were given by the wrong people, so only withdrawals stay.
pub fn Custody.settle(edit self, custodians: [Text]) {
  claim if fails { identical(self, old self) }
  claim succeeds == (custodians.size > 0 and ((old self).is_disputed() or (old @seats).is_empty()))
  claim if succeeds { is_settled_on(self, old self, custodians) }
  claim every restriction: Restriction {
    if restriction.is_lifted(old self, self) {
      match restriction {
        :no_custodian | :vacancy(_) | :dispute => true
        :own_withdrawal(person, _) => not custodians.has(person)
        else => false
      }
    }
  }

  if not @is_disputed() and not @seats.is_empty() { fail Refusal.nothing_to_settle }
  if custodians.is_empty() { fail Refusal.nobody_named }
  if not @is_held_by_exactly(custodians) {
    seat = Seat { wishes: all_withdrawals(@seats) }
    seats = Map.of(custodians, name => (name, seat))
    prove seats.has(custodians[0])
    @seats = seats
  }

  @claimants.clear()
}

fn Custody.is_held_by_exactly(self, people: [Text]) -> Bool {
  claim result == @belongs_to(people)

  people.all(person => @is_held_by(person)) and @seats.all((name, _) => people.has(name))
}

fn all_withdrawals(seats: Map<Text, Seat>) -> Wishes {
  claim every _, seat in seats { result.is_as_strict_as(seat.wishes) }
  claim every purpose: Text {
    result.has_withdrawn(purpose) == any _, seat in seats { seat.wishes.has_withdrawn(purpose) }
  }

  claim every purpose: Text {
    every day: Date { not result.allows(purpose, day) }
  }

  var wishes = Wishes {}
  for _, seat in seats { wishes = wishes.joined(seat.wishes) }
  wishes
}

// This needs no custodian, since a mourning period often begins when there's none.
pub fn Custody.close(edit self, take closure: Closure) {
  claim succeeds == lasts_through((old closure).last_day, (old closure).first_day)
  claim if succeeds { @closures.has(old closure) }

  if not lasts_through(closure.last_day, closure.first_day) { fail Refusal.ends_before_it_starts }
  @closures.push(closure)
}

// Lifts the closures that go by this term. All of the custodians have to agree.
pub fn Custody.reopen(edit self, term: Str, custodians: [Text], on: Date) {
  claim succeeds == (old self).may_reopen(term, custodians, on)
  claim if fails { identical(self, old self) }
  claim if succeeds {
    every closure in @closures { closure.term != term }
  }

  claim if succeeds {
    @is_settled() and every name, _ in @seats { custodians.has(name) }
  }

  claim every closure in old @closures { closure.term == term or @closures.has(closure) }
  claim every restriction: Restriction {
    if restriction.is_lifted(old self, self) {
      restriction is :closure(closure) and closure.term == term
    }
  }

  if not @closures.any(closure => closure.term == term and closure.is_in_force(on)) {
    fail Refusal.not_closed(term)
  }

  if @is_disputed() or @seats.is_empty() or not @is_held_by_exactly(custodians) {
    fail Refusal.needs_every_custodian
  }

  @closures.retain(closure => closure.term != term)
}

fn Closure.is_in_force(self, day: Date) -> Bool {
  @first_day <= day and lasts_through(@last_day, day)
}

pub fn Custody.wish(self, custodian: Str, purpose: Str) -> read Wish? {
  (try @seats.get(custodian)).wishes.by_purpose.get(purpose)
}
