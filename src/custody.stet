// Who speaks for one passage, and what they've decided.
import time { Date }
import ./refusal { Refusal }
import ./wishes { Wish, Wishes, lasts_through }

// One custodian's place. A vacant one keeps its last custodian's name and wishes, for the
// successor.
pub data Seat { wishes: Wishes = Wishes {}, is_vacant: Bool = false }

// What becomes of a custodian's permissions when a successor takes over. Each community chooses.
pub type Inheritance = carry_on | lapse

pub type Custody {
  pub readonly seats: Map<Text, Seat>,  // by the custodian's name
}
  // Only a custodian's own choice gives consent or lifts a withdrawal. No change of custodians
  // does.
  claim every method except [permit] {
    every purpose: Text {
      every day: Date {
        if @has_consent(purpose, day) { (old self).has_consent(purpose, day) }
      }
    }
  }
  claim every method except [permit] {
    every purpose: Text {
      if (old self).is_withdrawn(purpose) { @is_withdrawn(purpose) }
    }
  }

// Why a passage is closed.
pub type Obstacle =
  | no_custodian
  | vacant(former: Text)
  | no_permission(custodian: Text)
  | expired(custodian: Text, last_day: Date)
  | withdrawn(custodian: Text, by: Text, on: Date)

// The passage has custodians, and every one of them permits this purpose on this day.
pub spec fn Custody.has_consent(self, purpose: Str, day: Date) -> Bool {
  not @seats.is_empty() and every _, seat in @seats { seat.wishes.allows(purpose, day) }
}

pub spec fn Custody.is_withdrawn(self, purpose: Str) -> Bool {
  any _, seat in @seats { seat.wishes.has_withdrawn(purpose) }
}

pub spec fn Custody.is_open(self, purpose: Str, day: Date) -> Bool {
  @has_consent(purpose, day) and every _, seat in @seats { not seat.is_vacant }
}

// A passage starts with nothing permitted.
pub fn Custody.new(custodians: [Text]) -> Custody {
  claim every purpose: Text {
    every day: Date { not result.has_consent(purpose, day) }
  }

  Custody { seats: Map.of(custodians, name => (name, Seat {})) }
}

pub fn Custody.is_held_by(self, person: Str) -> Bool {
  @seats.get(person) is some(seat) and not seat.is_vacant
}

// Replaces whatever this custodian's wish for the purpose was.
pub fn Custody.permit(edit self, custodian: Str, purpose: Str, on: Date, last_day: Date?) {
  claim succeeds == ((old self).is_held_by(custodian) and lasts_through(last_day, on))
  claim if fails { identical(self, old self) }
  claim if succeeds { @wish(custodian, purpose) == :permitted(last_day) }

  // It speaks for nobody else, and for no other purpose.
  claim every person: Text {
    every use: Text {
      (person == custodian and use == purpose) or @wish(person, use) == (old self).wish(person, use)
    }
  }

  if not @is_held_by(custodian) { fail Refusal.not_a_custodian(custodian) }
  if not lasts_through(last_day, on) { fail Refusal.ends_before_it_starts }
  @seats[custodian].wishes.by_purpose[purpose] = :permitted(last_day)
}

// A purpose can be withdrawn even if it was never permitted, which records a refusal.
pub fn Custody.withdraw(edit self, custodian: Str, purposes: [Text], on: Date) {
  claim succeeds == (old self).is_held_by(custodian)
  claim if succeeds {
    every purpose in purposes { @wish(custodian, purpose) is some(:withdrawn(_, _)) }
  }

  if not @is_held_by(custodian) { fail Refusal.not_a_custodian(custodian) }
  edit wishes = @seats[custodian].wishes
  for purpose in purposes { wishes.by_purpose[purpose] = :withdrawn(custodian, on) }
}

// The custodian has died or stepped down.
pub fn Custody.vacate(edit self, custodian: Str) {
  claim succeeds == (old self).is_held_by(custodian)
  claim if succeeds { @seats.get(custodian) is some(seat) and seat.is_vacant }

  if not @is_held_by(custodian) { fail Refusal.not_a_custodian(custodian) }
  @seats[custodian].is_vacant = true
}

// Passes a place, vacant or not, to one or more heirs. A custodian who is among the heirs stays,
// and shares the place from now on.
pub fn Custody.pass_on(edit self, from: Str, heirs: [Text], inheritance: Inheritance) {
  claim if fails { identical(self, old self) }
  claim if succeeds {
    every heir in heirs { @is_held_by(heir) }
  }

  // Each heir is bound by the restrictions of the one they succeed.
  claim if succeeds {
    every heir in heirs {
      @seats[heir].wishes.is_as_strict_as((old @seats)[from].wishes)
    }
  }

  if not @seats.has(from) { fail Refusal.not_a_custodian(from) }
  if heirs.is_empty() { fail Refusal.nobody_named }
  for heir in heirs {
    // Otherwise this would fill two places, though the family had decided on only one.
    if heir != from and @seats.get(heir) is some(seat) and seat.is_vacant {
      fail Refusal.own_place_is_vacant(heir)
    }
  }

  seats = passed_on(@seats, from, heirs, inheritance)
  prove seats.has(heirs[0]) and seats[heirs[0]].wishes.is_as_strict_as(@seats[from].wishes)
  @seats = seats
}

fn passed_on(
  seats: Map<Text, Seat>,
  from: Str,
  heirs: [Text],
  inheritance: Inheritance,
) -> Map<Text, Seat> {
  require seats.has(from)
  claim every heir in heirs {
    result.has(heir)
      and not result[heir].is_vacant
      and result[heir].wishes.is_as_strict_as(seats[from].wishes)
  }

  claim every name, seat in seats {
    name == from or (result.has(name) and result[name].wishes.is_as_strict_as(seat.wishes))
  }

  var next = copy seats
  next.retain((name, _) => name != from)
  for at, heir in heirs {
    invariant every done in heirs[..at] {
      next.has(done)
        and not next[done].is_vacant
        and next[done].wishes.is_as_strict_as(seats[from].wishes)
    }

    invariant every name, seat in seats {
      name == from or (next.has(name) and next[name].wishes.is_as_strict_as(seat.wishes))
    }

    next[heir] = Seat { wishes: inherited_wishes(seats, from, heir, inheritance) }
  }

  next
}

fn inherited_wishes(
  seats: Map<Text, Seat>,
  from: Str,
  heir: Str,
  inheritance: Inheritance,
) -> Wishes {
  require seats.has(from)
  claim result.is_as_strict_as(seats[from].wishes)
  claim if seats.get(heir) is some(own) { result.is_as_strict_as(own.wishes) }

  legacy = match inheritance {
    :carry_on => seats[from].wishes
    :lapse => seats[from].wishes.withdrawals()
  }

  own = seats.get(heir) else return legacy
  if heir == from { own.wishes } else { own.wishes.joined(legacy) }
}

pub fn Custody.wish(self, custodian: Str, purpose: Str) -> read Wish? {
  (try @seats.get(custodian)).wishes.by_purpose.get(purpose)
}

// Returns what keeps the passage closed for this purpose, which is nothing if it's open.
pub fn Custody.obstacles(self, purpose: Str, day: Date) -> List<Obstacle> {
  claim result.is_empty() == @is_open(purpose, day)

  if @seats.is_empty() { return [:no_custodian] }
  @seats.filter_map((name, seat) => {
    if seat.is_vacant { :vacant(name) } else { objection(name, seat.wishes, purpose, day) }
  })
}

fn objection(custodian: Str, wishes: Wishes, purpose: Str, day: Date) -> Obstacle? {
  match wishes.by_purpose.get(purpose) {
    none => :no_permission(custodian)
    some(:withdrawn(by, on)) => :withdrawn(custodian, by, on)
    some(:permitted(some(last_day))) if last_day < day => :expired(custodian, last_day)
    some(:permitted(_)) => none
  }
}
