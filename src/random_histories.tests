// Compares the library with the plain model in model.tests, on random histories.
import random { Rng }
import ./archive { Archive }
import ./availability { Availability, Contact, availability }
import ./catalog { Catalog }
import ./history { Entry, History }
import ./model { Clan, Model, Part, Tape, Term, date, fresh_places, number_of, purposes }
import ./recall { recalls }
import ./sample { sample_catalog }
import ./span { Span }

// The model's own copy of the sample catalog.
fn sample_model() -> Model {
  hill = Clan {
    name: "Hill",
    carries_on: true,
    purposes: ["teaching", "radio"],
    terms: [Term { name: "tabu" }, Term { name: "sori", days: 5, is_mourning: true }],
  }

  bay = Clan {
    name: "Bay",
    carries_on: false,
    purposes: ["teaching"],
    terms: [Term { name: "tabu", days: 3 }],
  }

  Model {
    clans: [hill, bay],
    tapes: [Tape { name: "tape", clan: hill, seconds: 100 }],
    parts: [
      on_tape("story", 0, 60, hill, ["Lei"]),
      on_tape("song", 40, 70, hill, ["Lei", "Tari"]),
      on_tape("chant", 70, 90, bay, ["Vira"]),
    ],
  }
}

fn on_tape(name: Str, start: Int, end: Int, clan: Clan, custodians: [Text]) -> Part {
  Part { name, tape: "tape", start, end, clan, places: fresh_places(custodians) }
}

fn expect_answer(found: Availability, model: Model, tape: Tape, excerpt: Span, purpose: Int) {
  seconds = List.filled_by(
    excerpt.end - excerpt.start,
    i => model.access(tape.name, excerpt.start + i, purpose),
  )
  expect found.stretches.flat_map(
    stretch => List.filled(stretch.span.end - stretch.span.start, stretch.access)
  ) == seconds
  expect found.stretches.size == seconds.chunks_by(access => "{access}").size

  names = Set.of(seconds.flat_map(access => if access is :closed(here) { here } else { [] }))
  closed = model.parts.filter(part => names.has(part.name))
  expect found.closed_passages.map(passage => passage.name) == closed.map(part => part.name)

  var everyone = Set<Contact>()
  for at, part in closed {
    listed = found.closed_passages[at]
    expect listed.obstacles.sorted_by(reason => "{reason}")
      == part.reasons(purpose, model.day).sorted_by(reason => "{reason}")
    expect Set.of(listed.ask) == Set.of(part.whom_to_ask(purpose, model.day))
    everyone.extend(part.whom_to_ask(purpose, model.day))
  }

  if seconds.has(:unassigned) { everyone.add(:community(tape.clan.name)) }
  expect Set.of(found.whom_to_ask()) == everyone
}

fn expect_same(archive: Archive, model: Model) {
  for tape in model.tapes {
    for purpose, name in purposes {
      if model.knows_purpose(tape, name) {
        whole = Span { start: 0, end: tape.seconds }
        expect_answer(availability(archive, tape.name, name), model, tape, whole, purpose)
      } else {
        expect availability(archive, tape.name, name) fails :unknown_term(_, _)
      }
    }
  }

  due = model.due()
  found = recalls(archive)
  expect found.map(recall => (recall.label, recall.loan)) == due
  for recall in found {
    (loan, tape) = (recall.loan, model.tape(recall.loan.recording))
    expect_answer(recall.availability, model, tape, loan.excerpt, number_of(loan.purpose))
  }
}

// Returns the entries that could happen, and the model as it was at the end of each day.
fn compare_each_day(
  take model: Model,
  catalog: Catalog,
  edit rng: Rng,
) -> (List<Entry>, List<Model>) {
  var archive = Archive.new(catalog, date(1)), days = List<Model>(), entries = List<Entry>()
  for day in 1..=25 {
    model.day = day
    archive.advance_to(date(day))
    var today = List<Entry>()
    for _ in 0..rng.below(10) {
      (event, can_happen) = model.step(edit rng)
      if can_happen {
        archive.apply(event)
        today.push(Entry { on: date(day), event })
      } else {
        expect archive.apply(event) fails _
      }
    }

    expect_same(archive, model)
    days.push(model)
    entries = today + entries  // The days are entered backward.
  }

  (entries, days)
}

test "a random history gives the model's answers on each of its days" (seed: u64) {
  var rng = random.new(seed)
  (entries, days) = compare_each_day(sample_model(), sample_catalog(), edit rng)
  past = days[rng.below(days.size)]
  expect_same(History.new(sample_catalog(), entries).on(date(past.day)), past)
}
