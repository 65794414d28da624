// A plain model of the rules, which makes up its own events. It has its own catalog, counts days as
// numbers and looks at one second at a time. random_histories.tests compares the library with it.
import random { Rng }
import time { Date }
import ./archive { Contents, Loan }
import ./availability { Contact }
import ./custody { Closure, Obstacle }
import ./dates { march }
import ./event { Event }
import ./span { Span }
import ./stretches { Access, Stretch }

pub const people: List<Text> = ["Lei", "Tari", "Vira", "Sera"]
pub const purposes: List<Text> = ["teaching", "radio", "dance"]
pub const uses: List<Text> = ["lesson", "feast"]
pub const terms: List<Text> = ["tabu", "sori", "krae"]
const never_ends = 1000

pub data Term { name: Text, days: Int? = none, is_mourning: Bool = false }

// A community. `meanings` has one for each of its purposes, where a test prints them.
pub data Clan {
  name: Text,
  carries_on: Bool,
  purposes: List<Text>,
  terms: List<Term>,
  meanings: Map<Text, Text> = Map(),
}

// A recording.
pub data Tape { name: Text, clan: Clan, seconds: Int }

// What a custodian has said about a purpose.
pub type Wish = nothing | yes(through: Int) | no(by: Text, on: Int)

// `wishes` is in the order of `purposes`.
pub data Place { name: Text, is_vacant: Bool = false, wishes: List<Wish> }

pub data Rest { term: Text, from: Int, through: Int }

// A passage.
pub data Part {
  name: Text,
  tape: Text,
  start: Int,
  end: Int,
  clan: Clan,
  places: List<Place>,
  claimants: List<Text> = [],
  rests: List<Rest> = [],
  roll: Set<(Text, Int)> = Set(),  // who was seen to have a place, and on which days
}

// What a community said about a use. It has no terms if the community declined.
pub data Saying { clan: Text, use: Text, on: Int, terms: List<Text> }

pub data Model {
  clans: List<Clan>,
  tapes: List<Tape>,
  parts: List<Part>,
  dead: List<Text> = [],
  lent: List<(Text, Loan)> = [],
  sayings: List<Saying> = [],  // every one, oldest first
  day: Int = 1,
}

pub fn date(day: Int) -> Date { march(1).plus_days(day - 1) else panic("a history is short") }

fn number_of(purpose: Str) -> Int { purposes.find(purpose) else panic("it's one of the three") }

fn last_date(day: Int) -> Date? {
  if day == never_ends { none } else { date(day) }
}

pub fn fresh_places(names: [Text]) -> List<Place> {
  Set.of(names).keys().map(name => Place { name, wishes: purposes.map(_ => Wish.nothing) })
}

fn Term.rest(self, day: Int) -> Rest {
  Rest { term: @name, from: day, through: if @days is some(n) { day + n - 1 } else { never_ends } }
}

fn Part.has_voice(self) -> Bool {
  @places.size > 0 and @claimants.is_empty() and @places.all(place => not place.is_vacant)
}

fn Part.is_resting(self, day: Int) -> Bool { @rests.any(rest => day <= rest.through) }

fn Place.agrees(self, purpose: Int, day: Int) -> Bool {
  @wishes[purpose] is :yes(through) and day <= through
}

fn Place.against(self, purpose: Str, day: Int) -> List<Obstacle> {
  match @wishes[number_of(purpose)] {
    :nothing => [:no_permission(@name)]
    :yes(through) => if through < day { [:expired(@name, date(through))] } else { [] }
    :no(by, on) => [:withdrawn(@name, by, date(on))]
  }
}

fn Part.is_open(self, purpose: Int, day: Int) -> Bool {
  @has_voice() and not @is_resting(day) and @places.all(place => place.agrees(purpose, day))
}

fn Part.is_held_by_just(self, names: [Text]) -> Bool {
  @places.all(place => not place.is_vacant)
    and Set.of(@places.map(place => place.name)) == Set.of(names)
}

// Why the passage's community has nothing that its custodians could permit, if it hasn't.
fn Model.lack(self, part: Part, purpose_or_use: Str) -> Obstacle? {
  clan = part.clan
  if clan.purposes.has(purpose_or_use) { return none }
  if not uses.has(purpose_or_use) { return :no_such_term(clan.name, purpose_or_use) }
  sayings = @sayings_of(clan, purpose_or_use)
  latest = sayings.last() else return :unsaid(clan.name, purpose_or_use)
  if latest.terms.is_empty() { :declined(clan.name, purpose_or_use, date(latest.on)) } else { none }
}

// The reasons that come from one custodian's wishes.
fn Model.wishes_against(self, part: Part, place: Place, purpose_or_use: Str) -> List<Obstacle> {
  if not uses.has(purpose_or_use) { return place.against(purpose_or_use, @day) }

  var found = List<Obstacle>()
  sayings = @sayings_of(part.clan, purpose_or_use)
  for term in part.clan.purposes {
    is_present = sayings.last() is some(latest) and latest.terms.has(term)
    was_given = sayings.any(saying => saying.terms.has(term))
    if is_present or (was_given and place.wishes[number_of(term)] is :no(_, _)) {
      found += place.against(term, @day).map(reason => Obstacle.for_term(term, reason))
    }
  }

  found
}

// Returns them in the order in which they're given.
pub fn Model.reasons(self, part: Part, purpose_or_use: Str) -> List<Obstacle> {
  var found = List<Obstacle>()
  if @lack(part, purpose_or_use) is some(reason) { found.push(reason) }
  for place in part.places {
    if place.is_vacant { found.push(:vacant(place.name)) }
  }

  if part.places.is_empty() { found.push(:no_custodian) }
  if not part.claimants.is_empty() { found.push(:disputed(part.claimants)) }
  for rest in part.rests.filter(rest => @day <= rest.through) {
    (first_day, last_day) = (date(rest.from), last_date(rest.through))
    found.push(:closure(Closure { term: rest.term, first_day, last_day }))
  }

  if part.has_voice() and @lack(part, purpose_or_use) is none {
    found += part.places.flat_map(place => @wishes_against(part, place, purpose_or_use))
  }

  found
}

pub fn Model.whom_to_ask(self, part: Part, purpose_or_use: Str) -> List<Contact> {
  if not part.has_voice() or @lack(part, purpose_or_use) is not none {
    return [:community(part.clan.name)]
  }

  part.places
    .filter(place => part.is_resting(@day) or @wishes_against(part, place, purpose_or_use).size > 0)
    .map(place => Contact.custodian(place.name))
}

pub fn Model.is_open(self, part: Part, purpose_or_use: Str) -> Bool {
  if not uses.has(purpose_or_use) { return part.is_open(number_of(purpose_or_use), @day) }
  sayings = @sayings_of(part.clan, purpose_or_use)
  latest = sayings.last() else return false
  left_out = sayings.flat_map(saying => saying.terms).filter(term => not latest.terms.has(term))
  latest.terms.size > 0
    and latest.terms.all(term => part.is_open(number_of(term), @day))
    and not left_out.any(
      term => part.places.any(place => place.wishes[number_of(term)] is :no(_, _))
    )
}

pub fn Model.access(self, tape: Str, second: Int, purpose_or_use: Str) -> Access {
  var is_assigned = false, closed = List<Text>()
  for part in @parts {
    if part.tape != tape or not part.start <= second < part.end { continue }
    is_assigned = true
    if not @is_open(part, purpose_or_use) { closed.push(part.name) }
  }

  if not is_assigned { :unassigned } else if closed.is_empty() { :open } else { :closed(closed) }
}

// A stretch goes on for as long as the next second is held too, and reads the same.
pub fn Model.stretches(self, tape: Str, held: [Int], purpose_or_use: Str) -> List<Stretch> {
  var found = List<Stretch>(), length = 0
  for at, second in held {
    (access, end) = (@access(tape, second, purpose_or_use), second + 1)
    length += 1
    if held.get(at + 1) == end and @access(tape, end, purpose_or_use) == access { continue }
    found.push(Stretch { span: Span { start: end - length, end }, access })
    length = 0
  }

  found
}

pub fn Tape.every_second(self) -> List<Int> { List.filled_by(@seconds, second => second) }

// Returns each second that's on the copy, in order.
pub fn Model.seconds_on(self, loan: Loan) -> List<Int> {
  @tape(loan.recording).every_second().filter(second => match loan.contents {
    :excerpt(span) => span.start <= second < span.end
    :passages(names) => @parts.any(part => names.has(part.name) and part.start <= second < part.end)
  })
}

// Returns the copies to recall, oldest loan first, and those of one day by their labels.
pub fn Model.due(self) -> List<(Text, Loan)> {
  @lent
    .filter(((_, loan)) => any second in @seconds_on(loan) {
      @access(loan.recording, second, loan.purpose) is not :open
    })
    .sorted_by(((label, loan)) => "{loan.lent_on} {label}")
}

// Returns what the community has said about the use, oldest first.
pub fn Model.sayings_of(self, clan: Clan, use: Str) -> List<Saying> {
  @sayings.filter(saying => saying.clan == clan.name and saying.use == use)
}

pub fn Model.tape(self, name: Str) -> read Tape {
  @tapes.first_where(tape => tape.name == name) else panic("only the model's tapes are lent")
}

pub fn Model.knows_purpose_or_use(self, tape: Tape, purpose_or_use: Str) -> Bool {
  uses.has(purpose_or_use)
    or tape.clan.purposes.has(purpose_or_use)
    or @parts.any(part => part.tape == tape.name and part.clan.purposes.has(purpose_or_use))
}

// Of two withdrawals, the first is the one that's reported.
fn stricter(first: Wish, second: Wish) -> Wish {
  if first is :no(_, _) { return first }
  if second is :no(_, _) { return second }
  if first is :yes(one) and second is :yes(other) { :yes(min(one, other)) } else { :nothing }
}

fn Part.pass_on(edit self, at: Int, heirs: [Text]) {
  leaving = @places.remove(at)
  legacy =
    leaving.wishes.map(wish => if @clan.carries_on { wish } else { stricter(wish, :nothing) })
  for heir in Set.of(heirs) {
    if heir == leaving.name {
      @places.push(Place { name: heir, wishes: leaving.wishes })
    } else if edit @places.first_where(place => place.name == heir) is some(own) {
      for purpose, wish in legacy { own.wishes[purpose] = stricter(own.wishes[purpose], wish) }
    } else {
      @places.push(Place { name: heir, wishes: legacy })
    }
  }
}

fn Part.settle(edit self, names: [Text]) {
  @claimants = []
  if @is_held_by_just(names) { return }

  var next = fresh_places(names)
  for edit place in next {
    for former in @places {
      for purpose, wish in former.wishes {
        place.wishes[purpose] = stricter(place.wishes[purpose], wish)
      }
    }
  }

  @places = next
}

pub fn pick(names: [Text], edit rng: Rng) -> Text { names[rng.below(names.size)] }

// Makes up an event, and returns it with whether it can happen. If it can, the model takes it.
pub fn Model.step(edit self, edit rng: Rng) -> (Event, Bool) {
  for edit part in @parts {
    for place in part.places { part.roll.add((place.name, @day)) }
  }

  named = List.filled_by(1 + rng.below(3), _ => pick(people, edit rng))
  are_living = named.all(name => not @dead.has(name))
  day = @day
  kind = rng.below(56)
  if kind >= 50 { return @hear_clan(edit rng) }
  if kind == 0 { return (:death(named[0]), @record_death(named[0])) }
  if kind < 8 { return @move_copy("copy {rng.below(3)}", edit rng) }

  edit part = @parts[rng.below(@parts.size)]
  insiders = part.places.map(place => place.name)
  person = pick(if insiders.is_empty() or rng.below(10) == 0 { people } else { insiders }, edit rng)
  match kind {
    8 => {
      if are_living { part.claimants = Set.of(part.claimants + named).keys() }
      (:dispute(part.name, named), are_living)
    }
    9..=12 => {
      chosen = if insiders.size > 0 and rng.below(3) == 0 { insiders } else { named }
      can = chosen.all(name => not @dead.has(name))
        and (part.claimants.size > 0 or insiders.is_empty())
      if can { part.settle(chosen) }
      (:settle(part.name, chosen), can)
    }
    13..=17 => {
      at = insiders.find(person) else return (:succession(part.name, person, named), false)
      can = are_living and part.claimants.is_empty() and not part.places.any(place => {
        place.is_vacant and place.name != person and named.has(place.name)
      })

      if can { part.pass_on(at, named) }
      (:succession(part.name, person, named), can)
    }
    18..=19 => part.close(day, edit rng)
    20..=23 => {
      asking = if insiders.is_empty() or rng.below(3) == 0 { named } else { insiders }
      part.reopen(asking, day, edit rng)
    }
    else => part.speak(person, day, edit rng)
  }
}

fn Part.close(edit self, day: Int, edit rng: Rng) -> (Event, Bool) {
  name = pick(terms, edit rng)
  last: Int? = if rng.below(2) == 0 { day - 1 + rng.below(8) } else { none }
  event = Event.close(@name, name, last.map(through => date(through)))
  term = @clan.terms.first_where(term => term.name == name) else return (event, false)
  rest = Rest { term: name, from: day, through: last else term.rest(day).through }
  if rest.through >= day { @rests.push(rest) }
  (event, rest.through >= day)
}

fn Part.reopen(edit self, asking: [Text], day: Int, edit rng: Rng) -> (Event, Bool) {
  term = pick(if @rests.is_empty() { terms } else { @rests.map(rest => rest.term) }, edit rng)
  can = @rests.any(rest => rest.term == term and day <= rest.through)
    and @has_voice()
    and @is_held_by_just(asking)
  if can { @rests.retain(rest => rest.term != term) }
  (:reopen(@name, term, asking), can)
}

// The person steps down, withdraws or permits, which only a sitting custodian can do.
fn Part.speak(edit self, person: Str, day: Int, edit rng: Rng) -> (Event, Bool) {
  at = @places.find_where(place => place.name == person and not place.is_vacant)
  purpose_or_use = pick(if rng.below(4) == 0 { purposes + uses } else { @clan.purposes }, edit rng)
  kind = rng.below(26)
  if kind == 0 {
    if at is some(place) { @places[place].is_vacant = true }
    return (:step_down(@name, person), at is not none)
  }

  last = if rng.below(3) == 0 { day - 1 + rng.below(8) } else { never_ends }
  wish: Wish = if kind <= 4 { :no(person, day) } else { :yes(last) }
  named: List<Text> = if kind == 1 { @clan.purposes } else { [purpose_or_use] }
  event: Event = match kind {
    1 => :withdraw(@name, none, person)
    2..=4 => :withdraw(@name, purpose_or_use, person)
    else => :permit(@name, purpose_or_use, person, last_date(last))
  }

  place = at else return (event, false)
  if not named.all(one => @clan.purposes.has(one)) { return (event, false) }
  if wish is :yes(through) and through < day { return (event, false) }
  for purpose, name in purposes {
    if named.has(name) { @places[place].wishes[purpose] = wish }
  }

  (event, true)
}

fn Model.record_death(edit self, person: Str) -> Bool {
  if @dead.has(person) { return false }
  @dead.push(person)
  for edit part in @parts {
    if not part.roll.has((person, @day)) { continue }
    for edit place in part.places {
      if place.name == person { place.is_vacant = true }
    }

    part.rests += part.clan.terms.filter(term => term.is_mourning).map(term => term.rest(@day))
  }

  true
}

// A community accepts or declines a use. Now and then, the entry has a wrong name in it.
fn Model.hear_clan(edit self, edit rng: Rng) -> (Event, Bool) {
  clan = @clans[rng.below(@clans.size)]
  use = pick(if rng.below(10) == 0 { purposes } else { uses }, edit rng)
  offered = if rng.below(10) == 0 { purposes + uses + terms } else { clan.purposes }
  named = List.filled_by(rng.below(5), _ => pick(offered, edit rng))
  can = uses.has(use) and named.all(term => clan.purposes.has(term))
  if can {
    @sayings.push(Saying { clan: clan.name, use, on: @day, terms: named })
  }

  (if named.is_empty() { :decline(clan.name, use) } else { :accept(clan.name, use, named) }, can)
}

fn Model.move_copy(edit self, label: Str, edit rng: Rng) -> (Event, Bool) {
  is_out = @lent.any(((out, _)) => out == label)
  if rng.below(3) == 0 {
    @lent.retain(((out, _)) => out != label)
    return (:take_back(label), is_out)
  }

  tape = @tapes[rng.below(@tapes.size)]
  (purpose_or_use, borrower) = (pick(purposes + uses, edit rng), "school {rng.below(9)}")
  can_lend = not is_out and @knows_purpose_or_use(tape, purpose_or_use)
  if rng.below(2) == 0 {
    own = @parts.filter(part => part.tape == tape.name).map(part => part.name)
    choices = if own.is_empty() or rng.below(10) == 0 {
      @parts.map(part => part.name) + ["typo"]
    } else {
      own
    }

    count = if rng.below(10) == 0 { 0 } else { 1 + rng.below(4) }
    named = List.filled_by(count, _ => pick(choices, edit rng))
    can = can_lend and count > 0 and named.all(name => own.has(name))
    if can {
      @lend(
        label,
        tape.name,
        :passages(own.filter(name => named.has(name))),
        purpose_or_use,
        borrower,
      )
    }

    return (:lend_passages(label, tape.name, named, purpose_or_use, borrower), can)
  }

  start = rng.below(tape.seconds)
  part = Span { start, end: start + 1 + rng.below(1 + tape.seconds / 3) }
  asked: Span? = if rng.below(5) == 0 { none } else { part }
  excerpt = asked else Span { start: 0, end: tape.seconds }
  can = can_lend and excerpt.end <= tape.seconds
  if can {
    @lend(label, tape.name, :excerpt(excerpt), purpose_or_use, borrower)
  }

  (:lend(label, tape.name, asked, purpose_or_use, borrower), can)
}

fn Model.lend(
  edit self,
  label: Str,
  tape: Str,
  take contents: Contents,
  purpose_or_use: Str,
  borrower: Str,
) {
  @lent.push(
    (
      label,
      Loan { recording: tape, contents, purpose: purpose_or_use, borrower, lent_on: date(@day) },
    )
  )
}
