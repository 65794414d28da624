// A plain model of the rules. It has its own catalog, counts days as numbers and looks at one
// second at a time. The random tests are laid out like this:
//
//     model             takes events, and gives the answers that the library should
//     model_draws       draws catalogs, events and registers
//     model_writing     writes them as the library takes them
//     model_pages       works out what should be printed
//     random_histories  compares the library's answers with the model's
//     random_registers  compares what's read and printed
import time { Date }
import ./archive { Contents, Loan }
import ./availability { Contact }
import ./custody { Closure, Obstacle }
import ./dates { march }
import ./event { Event }
import ./span { Span }
import ./stretches { Access, Stretch }

pub const people: List<Text> = ["Lei", "Tari", "Vira", "Sera"]
pub const purposes: List<Text> = ["teaching", "radio", "dance"]
pub const uses: List<Text> = ["lesson", "feast"]
pub const terms: List<Text> = ["tabu", "sori", "krae"]
const never_ends = 1000

pub data Term { name: Text, days: Int? = none, is_mourning: Bool = false }

// A community. `meanings` has one for each of its purposes, where a test prints them.
pub data Clan {
  name: Text,
  carries_on: Bool,
  purposes: List<Text>,
  terms: List<Term>,
  meanings: Map<Text, Text> = Map(),
}

// A recording.
pub data Tape { name: Text, clan: Clan, seconds: Int }

// What a custodian has said about a purpose.
pub type Wish = nothing | yes(through: Int) | no(by: Text, on: Int)

// `wishes` is in the order of `purposes`.
pub data Place { name: Text, is_vacant: Bool = false, wishes: List<Wish> }

pub data Rest { term: Text, from: Int, through: Int }

// A passage.
pub data Part {
  name: Text,
  tape: Text,
  start: Int,
  end: Int,
  clan: Clan,
  places: List<Place>,
  claimants: List<Text> = [],
  rests: List<Rest> = [],
  roll: Set<(Text, Int)> = Set(),  // who was seen to have a place, and on which days
}

// What a community said about a use. It has no terms if the community declined.
pub data Saying { clan: Text, use: Text, on: Int, terms: List<Text> }

pub data Model {
  clans: List<Clan>,
  tapes: List<Tape>,
  parts: List<Part>,
  dead: List<Text> = [],
  lent: List<(Text, Loan)> = [],
  sayings: List<Saying> = [],  // every one, oldest first
  day: Int = 1,
}

pub fn date(day: Int) -> Date { march(1).plus_days(day - 1) else panic("a history is short") }

// Returns the model's number for a date. 1 March is day 1.
pub fn day_of(on: Date) -> Int { on.day_number() - march(1).day_number() + 1 }

fn number_of(purpose: Str) -> Int { purposes.find(purpose) else panic("it's one of the three") }

fn last_date(day: Int) -> Date? {
  if day == never_ends { none } else { date(day) }
}

pub fn fresh_places(names: [Text]) -> List<Place> {
  Set.of(names).keys().map(name => Place { name, wishes: purposes.map(_ => Wish.nothing) })
}

fn Term.rest(self, day: Int) -> Rest {
  Rest { term: @name, from: day, through: if @days is some(n) { day + n - 1 } else { never_ends } }
}

fn Part.has_voice(self) -> Bool {
  @places.size > 0 and @claimants.is_empty() and @places.all(place => not place.is_vacant)
}

fn Part.is_resting(self, day: Int) -> Bool { @rests.any(rest => day <= rest.through) }

fn Place.agrees(self, purpose: Int, day: Int) -> Bool {
  @wishes[purpose] is :yes(through) and day <= through
}

fn Place.against(self, purpose: Str, day: Int) -> List<Obstacle> {
  match @wishes[number_of(purpose)] {
    :nothing => [:no_permission(@name)]
    :yes(through) => if through < day { [:expired(@name, date(through))] } else { [] }
    :no(by, on) => [:withdrawn(@name, by, date(on))]
  }
}

fn Part.is_open(self, purpose: Int, day: Int) -> Bool {
  @has_voice() and not @is_resting(day) and @places.all(place => place.agrees(purpose, day))
}

fn Part.is_held_by_just(self, names: [Text]) -> Bool {
  @places.all(place => not place.is_vacant)
    and Set.of(@places.map(place => place.name)) == Set.of(names)
}

// Why the passage's community has nothing that its custodians could permit, if it hasn't.
fn Model.lack(self, part: Part, purpose_or_use: Str) -> Obstacle? {
  clan = part.clan
  if clan.purposes.has(purpose_or_use) { return none }
  if not uses.has(purpose_or_use) { return :no_such_term(clan.name, purpose_or_use) }
  sayings = @sayings_of(clan, purpose_or_use)
  latest = sayings.last() else return :unsaid(clan.name, purpose_or_use)
  if latest.terms.is_empty() { :declined(clan.name, purpose_or_use, date(latest.on)) } else { none }
}

// The reasons that come from one custodian's wishes.
fn Model.wishes_against(self, part: Part, place: Place, purpose_or_use: Str) -> List<Obstacle> {
  if not uses.has(purpose_or_use) { return place.against(purpose_or_use, @day) }

  var found = List<Obstacle>()
  sayings = @sayings_of(part.clan, purpose_or_use)
  for term in part.clan.purposes {
    is_present = sayings.last() is some(latest) and latest.terms.has(term)
    was_given = sayings.any(saying => saying.terms.has(term))
    if is_present or (was_given and place.wishes[number_of(term)] is :no(_, _)) {
      found += place.against(term, @day).map(reason => Obstacle.for_term(term, reason))
    }
  }

  found
}

// Returns them in the order in which they're given.
pub fn Model.reasons(self, part: Part, purpose_or_use: Str) -> List<Obstacle> {
  var found = List<Obstacle>()
  if @lack(part, purpose_or_use) is some(reason) { found.push(reason) }
  for place in part.places {
    if place.is_vacant { found.push(:vacant(place.name)) }
  }

  if part.places.is_empty() { found.push(:no_custodian) }
  if not part.claimants.is_empty() { found.push(:disputed(part.claimants)) }
  for rest in part.rests.filter(rest => @day <= rest.through) {
    (first_day, last_day) = (date(rest.from), last_date(rest.through))
    found.push(:closure(Closure { term: rest.term, first_day, last_day }))
  }

  if part.has_voice() and @lack(part, purpose_or_use) is none {
    found += part.places.flat_map(place => @wishes_against(part, place, purpose_or_use))
  }

  found
}

pub fn Model.whom_to_ask(self, part: Part, purpose_or_use: Str) -> List<Contact> {
  if not part.has_voice() or @lack(part, purpose_or_use) is not none {
    return [:community(part.clan.name)]
  }

  part.places
    .filter(place => part.is_resting(@day) or @wishes_against(part, place, purpose_or_use).size > 0)
    .map(place => Contact.custodian(place.name))
}

pub fn Model.is_open(self, part: Part, purpose_or_use: Str) -> Bool {
  if not uses.has(purpose_or_use) { return part.is_open(number_of(purpose_or_use), @day) }
  sayings = @sayings_of(part.clan, purpose_or_use)
  latest = sayings.last() else return false
  left_out = sayings.flat_map(saying => saying.terms).filter(term => not latest.terms.has(term))
  latest.terms.size > 0
    and latest.terms.all(term => part.is_open(number_of(term), @day))
    and not left_out.any(
      term => part.places.any(place => place.wishes[number_of(term)] is :no(_, _))
    )
}

pub fn Model.access(self, tape: Str, second: Int, purpose_or_use: Str) -> Access {
  var is_assigned = false, closed = List<Text>()
  for part in @parts {
    if part.tape != tape or not part.start <= second < part.end { continue }
    is_assigned = true
    if not @is_open(part, purpose_or_use) { closed.push(part.name) }
  }

  if not is_assigned { :unassigned } else if closed.is_empty() { :open } else { :closed(closed) }
}

// A stretch goes on for as long as the next second is held too, and reads the same.
pub fn Model.stretches(self, tape: Str, held: [Int], purpose_or_use: Str) -> List<Stretch> {
  var found = List<Stretch>(), length = 0
  for at, second in held {
    (access, end) = (@access(tape, second, purpose_or_use), second + 1)
    length += 1
    if held.get(at + 1) == end and @access(tape, end, purpose_or_use) == access { continue }
    found.push(Stretch { span: Span { start: end - length, end }, access })
    length = 0
  }

  found
}

pub fn Tape.every_second(self) -> List<Int> { List.filled_by(@seconds, second => second) }

// Returns each second that's on the copy, in order.
pub fn Model.seconds_on(self, loan: Loan) -> List<Int> {
  @tape(loan.recording).every_second().filter(second => match loan.contents {
    :excerpt(span) => span.start <= second < span.end
    :passages(names) => @parts.any(part => names.has(part.name) and part.start <= second < part.end)
  })
}

// Returns the copies to recall, oldest loan first, and those of one day by their labels.
pub fn Model.due(self) -> List<(Text, Loan)> {
  @lent
    .filter(((_, loan)) => any second in @seconds_on(loan) {
      @access(loan.recording, second, loan.purpose) is not :open
    })
    .sorted_by(((label, loan)) => "{loan.lent_on} {label}")
}

// Returns what the community has said about the use, oldest first.
pub fn Model.sayings_of(self, clan: Clan, use: Str) -> List<Saying> {
  @sayings.filter(saying => saying.clan == clan.name and saying.use == use)
}

pub fn Model.tape(self, name: Str) -> read Tape {
  @tapes.first_where(tape => tape.name == name) else panic("only the model's tapes are lent")
}

pub fn Model.knows_purpose_or_use(self, tape: Tape, purpose_or_use: Str) -> Bool {
  uses.has(purpose_or_use)
    or tape.clan.purposes.has(purpose_or_use)
    or @parts.any(part => part.tape == tape.name and part.clan.purposes.has(purpose_or_use))
}

// Of two withdrawals, the first is the one that's reported.
fn stricter(first: Wish, second: Wish) -> Wish {
  if first is :no(_, _) { return first }
  if second is :no(_, _) { return second }
  if first is :yes(one) and second is :yes(other) { :yes(min(one, other)) } else { :nothing }
}

// Returns whether the event can happen on the model's day. If it can, the model takes it.
pub fn Model.apply(edit self, event: Event) -> Bool {
  for edit part in @parts {
    for place in part.places { part.roll.add((place.name, @day)) }
  }

  day = @day
  match event {
    :permit(name, purpose, person, last) => {
      through = last.map(day_of) else never_ends
      day <= through and @part(name).record_wish(person, [purpose], :yes(through))
    }
    :withdraw(name, purpose, person) => {
      named: List<Text> = if purpose is some(one) { [one] } else { @part(name).clan.purposes }
      @part(name).record_wish(person, named, :no(person, day))
    }
    :close(name, term, last) => @part(name).close(term, day, last.map(day_of))
    :reopen(name, term, asking) => @part(name).reopen(term, asking, day)
    :death(person) => @record_death(person)
    :step_down(name, person) => @part(name).step_down(person)
    :succession(name, from, heirs) => @are_living(heirs) and @part(name).pass_on(from, heirs)
    :dispute(name, claimants) => {
      if not @are_living(claimants) { return false }
      edit part = @part(name)
      part.claimants = Set.of(part.claimants + claimants).keys()
      true
    }
    :settle(name, chosen) => @are_living(chosen) and @part(name).settle(chosen)
    :lend(label, tape, asked, purpose_or_use, borrower) => {
      excerpt = asked else Span { start: 0, end: @tape(tape).seconds }
      excerpt.end <= @tape(tape).seconds
        and @lend(label, tape, :excerpt(excerpt), purpose_or_use, borrower)
    }
    :lend_passages(label, tape, named, purpose_or_use, borrower) => {
      own = @names_on(tape)
      if named.is_empty() or not named.all(name => own.has(name)) { return false }
      @lend(label, tape, :passages(own.filter(name => named.has(name))), purpose_or_use, borrower)
    }
    :take_back(label) => {
      was_out = @is_out(label)
      @lent.retain(((out, _)) => out != label)
      was_out
    }
    :accept(clan, use, named) => @hear_clan(clan, use, named)
    :decline(clan, use) => @hear_clan(clan, use, [])
  }
}

fn Model.part(self, name: Str) -> edit Part {
  @parts.first_where(part => part.name == name) else panic("events name only the model's parts")
}

// Returns the names of the tape's parts.
pub fn Model.names_on(self, tape: Str) -> List<Text> {
  @parts.filter(part => part.tape == tape).map(part => part.name)
}

fn Model.are_living(self, names: [Text]) -> Bool { names.all(name => not @dead.has(name)) }

fn Model.is_out(self, label: Str) -> Bool { @lent.any(((out, _)) => out == label) }

fn Part.sitting(self, person: Str) -> Int? {
  @places.find_where(place => place.name == person and not place.is_vacant)
}

// From here on, each method that returns a Bool does for one kind of event what `apply` does.
fn Part.record_wish(edit self, person: Str, named: [Text], wish: Wish) -> Bool {
  at = @sitting(person) else return false
  if not named.all(purpose => @clan.purposes.has(purpose)) { return false }
  for purpose in named { @places[at].wishes[number_of(purpose)] = wish }
  true
}

fn Part.step_down(edit self, person: Str) -> Bool {
  at = @sitting(person) else return false
  @places[at].is_vacant = true
  true
}

fn Part.pass_on(edit self, from: Str, heirs: [Text]) -> Bool {
  at = @places.find_where(place => place.name == from) else return false
  if not @claimants.is_empty() { return false }
  if @places.any(place => place.is_vacant and place.name != from and heirs.has(place.name)) {
    return false
  }

  leaving = @places.remove(at)
  legacy =
    leaving.wishes.map(wish => if @clan.carries_on { wish } else { stricter(wish, :nothing) })
  for heir in Set.of(heirs) {
    if heir == leaving.name {
      @places.push(Place { name: heir, wishes: leaving.wishes })
    } else if edit @places.first_where(place => place.name == heir) is some(own) {
      for purpose, wish in legacy { own.wishes[purpose] = stricter(own.wishes[purpose], wish) }
    } else {
      @places.push(Place { name: heir, wishes: legacy })
    }
  }

  true
}

fn Part.settle(edit self, names: [Text]) -> Bool {
  if @claimants.is_empty() and not @places.is_empty() { return false }
  @claimants = []
  if @is_held_by_just(names) { return true }

  var next = fresh_places(names)
  for edit place in next {
    for former in @places {
      for purpose, wish in former.wishes {
        place.wishes[purpose] = stricter(place.wishes[purpose], wish)
      }
    }
  }

  @places = next
  true
}

fn Part.close(edit self, name: Str, day: Int, last: Int?) -> Bool {
  term = @clan.terms.first_where(term => term.name == name) else return false
  rest = Rest { term: name, from: day, through: last else term.rest(day).through }
  if rest.through < day { return false }
  @rests.push(rest)
  true
}

fn Part.reopen(edit self, term: Str, asking: [Text], day: Int) -> Bool {
  if not @rests.any(rest => rest.term == term and day <= rest.through) { return false }
  if not @has_voice() or not @is_held_by_just(asking) { return false }
  @rests.retain(rest => rest.term != term)
  true
}

fn Model.record_death(edit self, person: Str) -> Bool {
  if @dead.has(person) { return false }
  @dead.push(person)
  for edit part in @parts {
    if not part.roll.has((person, @day)) { continue }
    for edit place in part.places {
      if place.name == person { place.is_vacant = true }
    }

    part.rests += part.clan.terms.filter(term => term.is_mourning).map(term => term.rest(@day))
  }

  true
}

fn Model.hear_clan(edit self, name: Str, use: Str, named: [Text]) -> Bool {
  clan = @clans.first_where(clan => clan.name == name) else panic("only the model's clans speak")
  if not uses.has(use) or not named.all(term => clan.purposes.has(term)) { return false }
  @sayings.push(Saying { clan: name, use, on: @day, terms: named })
  true
}

fn Model.lend(
  edit self,
  label: Str,
  tape: Str,
  take contents: Contents,
  purpose_or_use: Str,
  borrower: Str,
) -> Bool {
  if @is_out(label) or not @knows_purpose_or_use(@tape(tape), purpose_or_use) { return false }
  loan = Loan { recording: tape, contents, purpose: purpose_or_use, borrower, lent_on: date(@day) }
  @lent.push((label, loan))
  true
}
