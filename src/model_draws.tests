// Draws the random catalogs, events and registers that the model and the library are both given.
// Some events can't happen, since a refusal has to be compared too.
import random { Rng }
import time { Date }
import ./event { Event }
import ./history { Entry }
import ./model { Clan, Model, Part, Tape, Term, date, fresh_places, people, purposes, terms, uses }
import ./model_writing { arranged, declarations, line_for }
import ./span { Span }

// The weights decide which cases the histories reach, so after changing one, run the test "the
// random histories reach the rare cases".
table Kind   | weight: Int {
  death      | 1
  loan       | 7
  dispute    | 1
  settle     | 4
  succession | 5
  close      | 2
  reopen     | 4
  speech     | 26
  clan_word  | 6
}

// What a custodian may say.
table Speech   | weight: Int {
  step_down    | 1
  withdraw_all | 1
  withdraw     | 3
  permit       | 21
}

pub fn pick(names: [Text], edit rng: Rng) -> Text { names[rng.below(names.size)] }

pub fn one_in(count: Int, edit rng: Rng) -> Bool { rng.below(count) == 0 }

// Picks a choice, as often as its weight says.
fn pick_by_weight<T: Copy>(choices: [T], weight: fn(T) -> Int, edit rng: Rng) -> T {
  var left = rng.below(choices.sum(choice => weight(choice)))
  for choice in choices {
    if left < weight(choice) { return choice }
    left -= weight(choice)
  }

  panic("the number is below the sum of the weights")
}

// Three communities with terms of their own, and up to three short recordings that share up to five
// passages. A recording may have no passage, and a passage may have no custodian.
pub fn random_model(edit rng: Rng) -> Model {
  clans = ["Hill", "Bay", "Cape"].map(name => random_clan(name, edit rng))
  tapes = List.filled_by(1 + rng.below(3), i => {
    Tape { name: "tape {i}", clan: clans[rng.below(3)], seconds: 1 + rng.below(12) }
  })

  parts = List.filled_by(1 + rng.below(5), i => {
    tape = tapes[rng.below(tapes.size)]
    start = if one_in(2, edit rng) { 0 } else { rng.below(tape.seconds) }
    end = if one_in(2, edit rng) {
      tape.seconds
    } else {
      start + 1 + rng.below(tape.seconds - start)
    }

    places = fresh_places(List.filled_by(rng.below(4), _ => pick(people, edit rng)))
    Part { name: "part {i}", tape: tape.name, start, end, clan: clans[rng.below(3)], places }
  })

  Model { clans, tapes, parts }
}

fn random_clan(name: Str, edit rng: Rng) -> Clan {
  own_terms = terms.filter(_ => not one_in(4, edit rng)).map(term => {
    days: Int? = if one_in(4, edit rng) { none } else { 1 + rng.below(5) }
    Term { name: term, days, is_mourning: one_in(2, edit rng) }
  })

  own_purposes = Set.of(List.filled_by(3, _ => pick(purposes, edit rng))).keys()
  meanings = Map.of(own_purposes, purpose => {
    (purpose, pick(["any {purpose}", "Any {purpose}", "{name} {purpose}"], edit rng))
  })

  Clan { name, carries_on: one_in(2, edit rng), purposes: own_purposes, terms: own_terms, meanings }
}

// Draws an event, and returns it with whether it can happen. If it can, the model takes it.
pub fn step(edit model: Model, edit rng: Rng) -> (Event, Bool) {
  event = random_event(model, edit rng)
  (event, model.apply(event))
}

// Takes some steps, four to a day, and returns the entries that could happen.
pub fn live(edit model: Model, steps: Int, edit rng: Rng) -> List<Entry> {
  var entries = List<Entry>()
  for count in 0..steps {
    model.day = 1 + count / 4
    (event, can_happen) = step(edit model, edit rng)
    if can_happen { entries.push(Entry { on: date(model.day), event }) }
  }

  entries
}

fn random_event(model: Model, edit rng: Rng) -> Event {
  anyone = List.filled_by(1 + rng.below(3), _ => pick(people, edit rng))
  kind = pick_by_weight(Kind.all, choice => choice.weight, edit rng)
  if kind is :death { return :death(anyone[0]) }
  if kind is :loan { return random_loan(model, edit rng) }
  if kind is :clan_word { return random_clan_word(model, edit rng) }

  // The rest name a passage. Most of them come from its own people, or few could happen.
  part = model.parts[rng.below(model.parts.size)]
  insiders = part.places.map(place => place.name)
  person =
    pick(if insiders.is_empty() or one_in(10, edit rng) { people } else { insiders }, edit rng)
  match kind {
    :dispute => :dispute(part.name, anyone)
    :settle => {
      is_confirmed = not insiders.is_empty() and one_in(3, edit rng)
      :settle(part.name, if is_confirmed { insiders } else { anyone })
    }
    :succession => :succession(part.name, person, anyone)
    :close => {
      term = pick(terms, edit rng)
      :close(part.name, term, if one_in(2, edit rng) { near(model.day, edit rng) } else { none })
    }
    :reopen => {
      asking = if insiders.is_empty() or one_in(3, edit rng) { anyone } else { insiders }
      closed = part.rests.map(rest => rest.term)
      :reopen(part.name, pick(if closed.is_empty() { terms } else { closed }, edit rng), asking)
    }
    :speech => random_speech(part, person, model.day, edit rng)
    :death | :loan | :clan_word => panic("these name no passage")
  }
}

// Returns a last day within a week. It may be yesterday, which is refused.
fn near(day: Int, edit rng: Rng) -> Date { date(day - 1 + rng.below(8)) }

// Now and then it names a use, or a purpose that the community lacks.
fn random_speech(part: Part, person: Str, day: Int, edit rng: Rng) -> Event {
  named = pick(if one_in(4, edit rng) { purposes + uses } else { part.clan.purposes }, edit rng)
  speech = pick_by_weight(Speech.all, choice => choice.weight, edit rng)
  if speech is :step_down { return :step_down(part.name, person) }

  last_day: Date? = if one_in(3, edit rng) { near(day, edit rng) } else { none }
  if speech is :permit { return :permit(part.name, named, person, last_day) }
  :withdraw(part.name, if speech is :withdraw_all { none } else { named }, person)
}

// A community accepts or declines a use. Now and then, the entry has a wrong name in it.
fn random_clan_word(model: Model, edit rng: Rng) -> Event {
  clan = model.clans[rng.below(model.clans.size)]
  about = pick(if one_in(10, edit rng) { purposes } else { uses }, edit rng)
  offered = if one_in(10, edit rng) { purposes + uses + terms } else { clan.purposes }
  named = List.filled_by(rng.below(5), _ => pick(offered, edit rng))
  if named.is_empty() { :decline(clan.name, about) } else { :accept(clan.name, about, named) }
}

// One of three copies comes back, or goes out with named passages, an excerpt or a whole tape.
fn random_loan(model: Model, edit rng: Rng) -> Event {
  label = "copy {rng.below(3)}"
  if one_in(3, edit rng) { return :take_back(label) }

  tape = model.tapes[rng.below(model.tapes.size)]
  (purpose_or_use, borrower) = (pick(purposes + uses, edit rng), "school {rng.below(9)}")
  if one_in(2, edit rng) {
    named = random_passages(model, tape, edit rng)
    return :lend_passages(label, tape.name, named, purpose_or_use, borrower)
  }

  start = rng.below(tape.seconds)
  excerpt = Span { start, end: start + 1 + rng.below(1 + tape.seconds / 3) }
  :lend(
    label,
    tape.name,
    if one_in(5, edit rng) { none } else { excerpt },
    purpose_or_use,
    borrower,
  )
}

// Now and then the list is empty, or has a name that isn't one of the tape's passages.
fn random_passages(model: Model, tape: Tape, edit rng: Rng) -> List<Text> {
  own = model.names_on(tape.name)
  choices = if own.is_empty() or one_in(10, edit rng) {
    model.parts.map(part => part.name) + ["typo"]
  } else {
    own
  }

  count = if one_in(10, edit rng) { 0 } else { 1 + rng.below(4) }
  List.filled_by(count, _ => pick(choices, edit rng))
}

// `entries` are by their line numbers, and `model` has lived through all of them.
pub data DrawnRegister { lines: List<Text>, entries: Map<Int, Entry>, model: Model }

// A register of up to 25 days that are mixed up, with empty lines and comments among its entries.
pub fn shuffled_register(edit rng: Rng) -> DrawnRegister {
  var model = random_model(edit rng), lines = declarations(model), entries = Map<Int, Entry>()
  history = live(edit model, rng.below(100), edit rng)
  for entry in arranged(history, size => rng.below(size + 1)) {
    if one_in(4, edit rng) { lines.push(pick(["", "# 2062-01-12 death Lei"], edit rng)) }
    lines.push(line_for(entry))
    entries[lines.size] = entry
  }

  DrawnRegister { lines, entries, model }
}
