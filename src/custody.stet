// Who speaks for one passage, and what they've decided.
import time { Date }
import ./refusal { Refusal }
import ./wishes { Wish, Wishes, lasts_through }

// One custodian's place.
pub data Seat { wishes: Wishes = Wishes {} }

pub type Custody {
  pub readonly seats: Map<Text, Seat>,  // by the custodian's name
}

// Why a passage is closed.
pub type Obstacle =
  | no_custodian
  | no_permission(custodian: Text)
  | expired(custodian: Text, last_day: Date)
  | withdrawn(custodian: Text, by: Text, on: Date)

// The passage has custodians, and every one of them permits this purpose on this day.
pub spec fn Custody.has_consent(self, purpose: Str, day: Date) -> Bool {
  not @seats.is_empty() and every _, seat in @seats {
    seat.wishes.by_purpose.get(purpose) is some(:permitted(last_day))
      and if last_day is some(last) { day <= last }
  }
}

pub spec fn Custody.is_open(self, purpose: Str, day: Date) -> Bool { @has_consent(purpose, day) }

// A passage starts with nothing permitted.
pub fn Custody.new(custodians: [Text]) -> Custody {
  claim every purpose: Text {
    every day: Date { not result.has_consent(purpose, day) }
  }

  Custody { seats: Map.of(custodians, name => (name, Seat {})) }
}

pub fn Custody.is_held_by(self, person: Str) -> Bool { @seats.has(person) }

// Replaces whatever this custodian's wish for the purpose was.
pub fn Custody.permit(edit self, custodian: Str, purpose: Str, on: Date, last_day: Date?) {
  claim succeeds == ((old self).is_held_by(custodian) and lasts_through(last_day, on))
  claim if fails { identical(self, old self) }
  claim if succeeds { @wish(custodian, purpose) == :permitted(last_day) }

  // It speaks for nobody else, and for no other purpose.
  claim every person: Text {
    every use: Text {
      (person == custodian and use == purpose) or @wish(person, use) == (old self).wish(person, use)
    }
  }

  if not @is_held_by(custodian) { fail Refusal.not_a_custodian(custodian) }
  if not lasts_through(last_day, on) { fail Refusal.ends_before_it_starts }
  @seats[custodian].wishes.by_purpose[purpose] = :permitted(last_day)
}

// A purpose can be withdrawn even if it was never permitted, which records a refusal.
pub fn Custody.withdraw(edit self, custodian: Str, purposes: [Text], on: Date) {
  claim succeeds == (old self).is_held_by(custodian)
  claim if succeeds {
    every purpose in purposes { @wish(custodian, purpose) is some(:withdrawn(_, _)) }
  }

  if not @is_held_by(custodian) { fail Refusal.not_a_custodian(custodian) }
  edit wishes = @seats[custodian].wishes
  for purpose in purposes { wishes.by_purpose[purpose] = :withdrawn(custodian, on) }
}

pub fn Custody.wish(self, custodian: Str, purpose: Str) -> read Wish? {
  (try @seats.get(custodian)).wishes.by_purpose.get(purpose)
}

// Returns what keeps the passage closed for this purpose, which is nothing if it's open.
pub fn Custody.obstacles(self, purpose: Str, day: Date) -> List<Obstacle> {
  claim result.is_empty() == @is_open(purpose, day)

  if @seats.is_empty() { return [:no_custodian] }
  @seats.filter_map((custodian, seat) => objection(custodian, seat.wishes, purpose, day))
}

fn objection(custodian: Str, wishes: Wishes, purpose: Str, day: Date) -> Obstacle? {
  match wishes.by_purpose.get(purpose) {
    none => :no_permission(custodian)
    some(:withdrawn(by, on)) => :withdrawn(custodian, by, on)
    some(:permitted(some(last_day))) if last_day < day => :expired(custodian, last_day)
    some(:permitted(_)) => none
  }
}
