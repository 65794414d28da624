// Whether a passage is open, and if not, why and whom to ask. Nothing here changes a passage.
part of custody

// Why a passage is closed.
pub type Obstacle =
  | no_such_term(community: Text, term: Text)
  | unsaid(community: Text, use: Text)
  | declined(community: Text, use: Text, on: Date)
  | no_custodian
  | vacant(former: Text)
  | disputed(claimants: List<Text>)
  | closure(Closure)
  | no_permission(custodian: Text)
  | expired(custodian: Text, last_day: Date)
  | withdrawn(custodian: Text, by: Text, on: Date)
  | for_term(term: Text, wish: Obstacle)  // one of the three above, when a use is asked about

// What the purpose or use that's asked about comes to, in the terms of a passage's own community.
pub type Reading =
  | own_term(Str)
  | accepted(terms: read Set<Text>, given: read Set<Text>)  // as in the community's Stance
  | no_term(reason: Obstacle)  // so there's nothing that a custodian could permit

// An accepted use counts as at least one term, and each of those is among the terms given.
pub spec fn Reading.is_complete(self) -> Bool {
  if self is :accepted(terms, given) {
    not terms.is_empty() and every term in terms { given.has(term) }
  }
}

// Whom to ask about a closed passage.
pub type Referral = community | custodians(List<Text>)

pub spec fn Custody.is_open_as(self, reading: Reading, day: Date) -> Bool {
  opaque

  match reading {
    :own_term(purpose) => @is_open(purpose, day)
    :accepted(terms, given) => (every term in terms { @is_open(term, day) })
      and every term in given { terms.has(term) or not @is_withdrawn(term) }
    :no_term(_) => false
  }
}

// A closure is lifted only by all of the custodians. Otherwise those who have agreed aren't needed.
spec fn Custody.needs_word_from(self, seat: Seat, reading: Reading, day: Date) -> Bool {
  not agrees(seat.wishes, reading, day) or @has_closure_on(day)
}

pub spec fn Custody.has_closure_on(self, day: Date) -> Bool {
  any closure in @closures { closure.covers(day) }
}

spec fn agrees(wishes: Wishes, reading: Reading, day: Date) -> Bool {
  opaque

  match reading {
    :own_term(purpose) => wishes.allows(purpose, day)
    :accepted(terms, given) => (every term in terms { wishes.allows(term, day) })
      and every term in given { terms.has(term) or not wishes.has_withdrawn(term) }
    :no_term(_) => false
  }
}

// What's open term by term is what each custodian agrees to.
proof fn is_open_when_all_agree(custody: Custody, reading: Reading, day: Date) {
  claim if reading.is_complete() {
    custody.is_open_as(reading, day)
      == (custody.is_settled()
        and not custody.has_closure_on(day)
        and every _, seat in custody.seats { agrees(seat.wishes, reading, day) })
  }
}

// Whether the passage is open. This is quicker than listing its obstacles.
pub fn Custody.allows(self, reading: Reading, day: Date) -> Bool {
  claim if reading.is_complete() { result == @is_open_as(reading, day) }

  proof is_open_when_all_agree(self, reading, day)
  if @seats.is_empty() or @is_disputed() { return false }
  if @is_under_closure(day) { return false }
  @seats.all((name, seat) => {
    not seat.is_vacant and objections(name, seat.wishes, reading, day).is_empty()
  })
}

// Returns what keeps the passage closed for this reading, which is nothing if it's open.
pub fn Custody.obstacles(self, reading: Reading, day: Date) -> List<Obstacle> {
  claim if reading.is_complete() { result.is_empty() == @is_open_as(reading, day) }

  proof is_open_when_all_agree(self, reading, day)
  closures = @closure_obstacles(day)

  // Nobody's wishes are reported until it's known whose they should be, and on which term.
  unsettled = @custodianship_obstacles()
  if reading is :no_term(reason) { return [reason] + unsettled + closures }
  if not unsettled.is_empty() { return unsettled + closures }

  var wishes = List<Obstacle>()
  for name, seat in @seats {
    invariant if reading.is_complete() {
      wishes.is_empty()
        == every other, place in @seats { _rest.has(other) or agrees(place.wishes, reading, day) }
    }

    wishes += objections(name, seat.wishes, reading, day)
  }

  closures + wishes
}

// Returns the custodians whose agreement a closed passage lacks. While there's a vacancy or a
// dispute, nobody can speak for the passage, so the question goes to its community. So does one
// that the community has no term for.
pub fn Custody.referral(self, reading: Reading, day: Date) -> Referral {
  proved require reading.is_complete()
  claim (result is :community) == (reading is :no_term(_) or not @is_settled())
  claim if result is :custodians(names) {
    names.is_empty() == @is_open_as(reading, day) and every name in names { @is_held_by(name) }
  }

  claim if result is :custodians(names) {
    every name, seat in @seats { names.has(name) == @needs_word_from(seat, reading, day) }
  }

  proof is_open_when_all_agree(self, reading, day)
  if reading is :no_term(_) or not @custodianship_obstacles().is_empty() { return :community }
  if @is_under_closure(day) { return :custodians(@seats.keys()) }
  :custodians(@seats.keys().filter(name => {
    not objections(name, @seats[name].wishes, reading, day).is_empty()
  }))
}

// This stops at the first closure and builds no list, since it runs for every passage of every
// copy.
fn Custody.is_under_closure(self, day: Date) -> Bool {
  claim result == @has_closure_on(day)

  @closures.any(closure => closure.is_in_force(day))
}

fn Custody.closure_obstacles(self, day: Date) -> List<Obstacle> {
  claim result.is_empty() == not @has_closure_on(day)

  @closures.filter_map(closure => if closure.is_in_force(day) { :closure(closure) } else { none })
}

fn Custody.custodianship_obstacles(self) -> List<Obstacle> {
  claim result.is_empty() == @is_settled()

  var found: List<Obstacle> = @seats.filter_map((name, seat) => {
    if seat.is_vacant { :vacant(name) } else { none }
  })

  if @seats.is_empty() { found.push(:no_custodian) }
  if @is_disputed() { found.push(:disputed(@claimants)) }
  found
}

fn objections(custodian: Str, wishes: Wishes, reading: Reading, day: Date) -> List<Obstacle> {
  claim if reading.is_complete() { result.is_empty() == agrees(wishes, reading, day) }

  match reading {
    :own_term(purpose) => [objection(custodian, wishes, purpose, day) else return []]
    :accepted(terms, given) => given.filter_map(term => {
      wish = try objection(custodian, wishes, term, day)

      // A term that's left out needs no permission, but a withdrawal of it still stands.
      if terms.has(term) or wish is :withdrawn(_, _, _) { :for_term(term, wish) } else { none }
    })
    :no_term(reason) => [reason]
  }
}

fn objection(custodian: Str, wishes: Wishes, purpose: Str, day: Date) -> Obstacle? {
  match wishes.by_purpose.get(purpose) {
    none => :no_permission(custodian)
    some(:withdrawn(by, on)) => :withdrawn(custodian, by, on)
    some(:permitted(some(last_day))) if last_day < day => :expired(custodian, last_day)
    some(:permitted(_)) => none
  }
}
