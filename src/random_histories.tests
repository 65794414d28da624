// Compares the library with the plain model in model.tests, on random histories.
import random { Rng }
import ./archive { Archive, Loan }
import ./availability { Availability, Contact, availability }
import ./catalog { Catalog }
import ./event { Event }
import ./history { Entry, History }
import ./model { Clan, Model, Part, Tape, Term, date, fresh_places, purposes, uses }
import ./model_draws { random_model, step }
import ./model_writing { catalog_of }
import ./recall { recalls }
import ./sample { sample_catalog }

// The model's own copy of the sample catalog.
fn sample_model() -> Model {
  hill = Clan {
    name: "Hill",
    carries_on: true,
    purposes: ["teaching", "radio"],
    terms: [Term { name: "tabu" }, Term { name: "sori", days: 5, is_mourning: true }],
  }

  bay = Clan {
    name: "Bay",
    carries_on: false,
    purposes: ["teaching"],
    terms: [Term { name: "tabu", days: 3 }],
  }

  Model {
    clans: [hill, bay],
    tapes: [Tape { name: "tape", clan: hill, seconds: 100 }],
    parts: [
      on_tape("story", 0, 60, hill, ["Lei"]),
      on_tape("song", 40, 70, hill, ["Lei", "Tari"]),
      on_tape("chant", 70, 90, bay, ["Vira"]),
    ],
  }
}

fn on_tape(name: Str, start: Int, end: Int, clan: Clan, custodians: [Text]) -> Part {
  Part { name, tape: "tape", start, end, clan, places: fresh_places(custodians) }
}

fn expect_answer(found: Availability, model: Model, tape: Tape, held: [Int], purpose_or_use: Str) {
  seconds = held.map(second => model.access(tape.name, second, purpose_or_use))
  expect found.stretches == model.stretches(tape.name, held, purpose_or_use)

  names = Set.of(seconds.flat_map(access => if access is :closed(here) { here } else { [] }))
  closed = model.parts.filter(part => names.has(part.name))
  expect found.closed_passages.map(passage => passage.name) == closed.map(part => part.name)

  var everyone = Set<Contact>()
  for at, part in closed {
    listed = found.closed_passages[at]
    expect listed.obstacles == model.reasons(part, purpose_or_use)
    expect listed.ask == model.whom_to_ask(part, purpose_or_use)
    everyone.extend(model.whom_to_ask(part, purpose_or_use))
  }

  if seconds.has(:unassigned) { everyone.add(:community(tape.clan.name)) }
  expect Set.of(found.whom_to_ask()) == everyone
}

fn expect_same(archive: Archive, model: Model) {
  for tape in model.tapes {
    for name in purposes + uses {
      if model.knows_purpose_or_use(tape, name) {
        whole = tape.every_second()
        expect_answer(availability(archive, tape.name, name), model, tape, whole, name)
      } else {
        expect availability(archive, tape.name, name) fails :unknown_term(_, _)
      }
    }
  }

  due = model.due()
  found = recalls(archive)
  expect found.map(recall => (recall.label, recall.loan)) == due
  for recall in found {
    (loan, tape) = (recall.loan, model.tape(recall.loan.recording))
    expect_answer(recall.availability, model, tape, model.seconds_on(loan), loan.purpose)
  }
}

// Returns the entries that could happen, and the model as it was at the end of each day.
fn compare_each_day(
  take model: Model,
  catalog: Catalog,
  edit rng: Rng,
) -> (List<Entry>, List<Model>) {
  var archive = Archive.new(catalog, date(1)), days = List<Model>(), entries = List<Entry>()
  for day in 1..=25 {
    model.day = day
    archive.advance_to(date(day))
    var today = List<Entry>()
    for _ in 0..rng.below(10) {
      (event, can_happen) = step(edit model, edit rng)
      if can_happen {
        archive.apply(event)
        today.push(Entry { on: date(day), event })
      } else {
        expect archive.apply(event) fails _
      }
    }

    expect_same(archive, model)
    days.push(model)
    entries = today + entries  // The days are entered backward.
  }

  (entries, days)
}

test "a random history gives the model's answers on each of its days" (seed: u64) {
  var rng = random.new(seed)
  (entries, days) = compare_each_day(sample_model(), sample_catalog(), edit rng)
  past = days[rng.below(days.size)]
  expect_same(History.new(sample_catalog(), entries).on(date(past.day)), past)
}

test "a random history of a random catalog gives the model's answers on each day" (seed: u64) {
  var rng = random.new(seed)
  model = random_model(edit rng)
  (entries, days) = compare_each_day(model, catalog_of(model), edit rng)
  past = days[rng.below(days.size)]
  expect_same(History.new(catalog_of(model), entries).on(date(past.day)), past)
}

// Deaths are rare, so a short day seldom has one of someone whose place has just changed hands.
test "a history of three crowded days gives the model's answers after each death" (seed: u64) {
  var rng = random.new(seed), model = random_model(edit rng)
  var archive = Archive.new(catalog_of(model), date(1))
  for count in 0..150 {
    model.day = 1 + count / 50
    archive.advance_to(date(model.day))
    (event, can_happen) = step(edit model, edit rng)
    if can_happen { archive.apply(event) }
    if event is :death(_) { expect_same(archive, model) }
  }
}

// The rare things that this event does, given the model before it.
fn rarities(event: Event, model: Model) -> List<Text> {
  var found = List<Text>()
  for part in model.parts {
    mourning = part.clan.terms.filter(term => term.is_mourning).map(term => term.name)
    has_withdrawal = part.places.any(place => place.wishes.any(wish => wish is :no(_, _)))
    is_foreign = part.clan.purposes != model.tape(part.tape).clan.purposes
    for use in uses { found += rarities_of_use(model, part, use) }
    match event {
      :withdraw(name, none, _) if name == part.name and is_foreign =>
        found.push("all withdrawn, on another's tape")
      :close(name, _, some(_)) if name == part.name => found.push("closed with a last day")
      :reopen(name, term, _) if name == part.name and mourning.has(term) =>
        found.push("mourning lifted")
      :death(person) if mourning.size > 1 and part.places.any(place => place.name == person) =>
        found.push("mourned twice over")
      :succession(name, _, heirs)
        if name == part.name and has_withdrawal and Set.of(heirs).size == 3 =>
          found.push("three heirs to a withdrawal")
      :settle(name, _) if name == part.name and part.places.is_empty() =>
        found.push("first custodians named")
      :settle(name, chosen)
        if name == part.name and has_withdrawal and Set.of(chosen).size > part.places.size =>
          found.push("a withdrawal settled on more people")
      else => {}
    }
  }

  if model.lent.size > model.due().size { found.push("a copy that may be kept") }
  found + model.lent.flat_map(((_, loan)) => rarities_of_loan(model, loan))
}

fn rarities_of_loan(model: Model, loan: Loan) -> List<Text> {
  :passages(names) = loan.contents else return []
  held = model.seconds_on(loan)
  var found = List<Text>()
  if any i in 1..held.size { held[i - 1] + 1 < held[i] } { found.push("named passages with a gap") }
  if model.parts.all(part => not names.has(part.name) or model.is_open(part, loan.purpose)) {
    is_due = model.due().any(((_, due)) => due == loan)
    found.push(if is_due { "named passages closed by an overlap" } else { "named passages kept" })
  }

  found
}

fn rarities_of_use(model: Model, part: Part, use: Str) -> List<Text> {
  sayings = model.sayings_of(part.clan, use)
  latest = sayings.last() else return []
  var found = List<Text>()
  if model.is_open(part, use) and Set.of(latest.terms).size > 1 {
    found.push("open for a use of several terms")
  }

  if model.is_open(part, use)
      and sayings.any(saying => saying.terms.any(term => not latest.terms.has(term))) {
    found.push("open with a term left out")
  }

  for reason in model.reasons(part, use) {
    if reason is :for_term(term, :withdrawn(heir, by, _))
        and heir != by
        and not latest.terms.has(term) {
      found.push("an inherited withdrawal of a left-out term")
    }
  }

  found
}

// A comparison shows little if its histories never get anywhere.
test "the random histories reach the rare cases" {
  var seen = Set<Text>()
  for seed in 0..40 {
    var rng = random.new(u64(seed)), model = random_model(edit rng)
    for count in 0..100 {
      model.day = 1 + count / 4
      before = model
      (event, can_happen) = step(edit model, edit rng)
      if can_happen { seen.extend(rarities(event, before)) }
    }
  }

  expect seen.keys().sorted() == [
    "a copy that may be kept",
    "a withdrawal settled on more people",
    "all withdrawn, on another's tape",
    "an inherited withdrawal of a left-out term",
    "closed with a last day",
    "first custodians named",
    "mourned twice over",
    "mourning lifted",
    "named passages closed by an overlap",
    "named passages kept",
    "named passages with a gap",
    "open for a use of several terms",
    "open with a term left out",
    "three heirs to a withdrawal",
  ]
}
