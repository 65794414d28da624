// Compares the library with a plain model of the rules, on random histories. The model has its own
// copy of the sample catalog, counts days as numbers and looks at one second at a time.
import random { Rng }
import time { Date }
import ./archive { Archive, Event }
import ./availability { Contact, availability }
import ./dates { march }
import ./history { Entry, History }
import ./recall { recalls }
import ./sample { sample_catalog }
import ./span { Span }

const people: List<Text> = ["Lei", "Tari", "Vira", "Sera"]
const purposes: List<Text> = ["teaching", "radio"]
const never_ends = 1000

// A permission that's withdrawn or never given has the last day 0.
data Place { name: Text, is_vacant: Bool = false, last_days: [Int; 2] = [0, 0] }

data Part {
  name: Text,
  start: Int,
  end: Int,
  is_hill: Bool,
  places: List<Place>,
  is_disputed: Bool = false,
  tabu_through: Int = 0,
  sori_through: Int = 0,
}

data Lent { label: Text, start: Int, end: Int, purpose: Int }
data Model { parts: List<Part>, dead: List<Text> = [], lent: List<Lent> = [], day: Int = 1 }

fn fresh_places(names: [Text]) -> List<Place> { Set.of(names).keys().map(name => Place { name }) }

fn new_model() -> Model {
  Model {
    parts: [
      Part { name: "story", start: 0, end: 60, is_hill: true, places: fresh_places(["Lei"]) },
      Part {
        name: "song",
        start: 40,
        end: 70,
        is_hill: true,
        places: fresh_places(["Lei", "Tari"]),
      },
      Part { name: "chant", start: 70, end: 90, is_hill: false, places: fresh_places(["Vira"]) },
    ],
  }
}

fn Part.has_voice(self) -> Bool {
  not @is_disputed and @places.all(place => not place.is_vacant)
}

fn Part.is_shut(self, day: Int) -> Bool { day <= max(@tabu_through, @sori_through) }

fn Part.is_open(self, purpose: Int, day: Int) -> Bool {
  @has_voice() and not @is_shut(day) and @places.all(place => day <= place.last_days[purpose])
}

fn Part.is_held_by_just(self, names: [Text]) -> Bool {
  @places.all(place => not place.is_vacant)
    and Set.of(@places.map(place => place.name)) == Set.of(names)
}

fn Model.is_open(self, second: Int, purpose: Int) -> Bool {
  here = @parts.filter(part => part.start <= second < part.end)
  here.size > 0 and here.all(part => part.is_open(purpose, @day))
}

fn Model.whom_to_ask(self, purpose: Int) -> Set<Contact> {
  var ask = Set.of([Contact.community("Hill")])  // The tape's end is in no passage.
  for part in @parts {
    if not part.has_voice() {
      ask.add(:community(if part.is_hill { "Hill" } else { "Bay" }))
      continue
    }

    for place in part.places {
      if part.is_shut(@day) or place.last_days[purpose] < @day { ask.add(:custodian(place.name)) }
    }
  }

  ask
}

fn date(day: Int) -> Date { march(1).plus_days(day - 1) else panic("a history is short") }

fn Part.pass_on(edit self, at: Int, heirs: [Text]) {
  leaving = @places.remove(at)
  legacy = if @is_hill { leaving.last_days } else { [0, 0] }
  for heir in Set.of(heirs) {
    if heir == leaving.name {
      @places.push(Place { name: heir, last_days: leaving.last_days })
    } else if edit @places.first_where(place => place.name == heir) is some(own) {
      own.last_days = [min(own.last_days[0], legacy[0]), min(own.last_days[1], legacy[1])]
    } else {
      @places.push(Place { name: heir, last_days: legacy })
    }
  }
}

// Makes up an event, and returns it with whether it can happen. If it can, the model takes it.
fn Model.step(edit self, edit rng: Rng) -> (Event, Bool) {
  named = List.filled_by(1 + rng.below(2), _ => people[rng.below(people.size)])
  are_living = named.all(name => not @dead.has(name))
  (purpose, day) = (rng.below(2), @day)
  kind = rng.below(40)
  if kind == 0 { return (:death(named[0]), @record_death(named[0])) }
  if kind < 8 { return @move_copy("copy {rng.below(3)}", purpose, edit rng) }

  edit part = @parts[rng.below(3)]
  at = rng.below(part.places.size)
  (person, is_holder) = (copy part.places[at].name, not part.places[at].is_vacant)
  match kind {
    8 => {
      if is_holder { part.places[at].is_vacant = true }
      (:step_down(part.name, person), is_holder)
    }
    9 => {
      if are_living { part.is_disputed = true }
      (:dispute(part.name, named), are_living)
    }
    10..=12 => {
      can = are_living and part.is_disputed
      if can and not part.is_held_by_just(named) { part.places = fresh_places(named) }
      if can { part.is_disputed = false }
      (:settle(part.name, named), can)
    }
    13..=17 => {
      can = are_living and not part.is_disputed and not part.places.any(place => {
        place.is_vacant and place.name != person and named.has(place.name)
      })

      if can { part.pass_on(at, named) }
      (:succession(part.name, person, named), can)
    }
    18 => {
      part.tabu_through = max(part.tabu_through, if part.is_hill { never_ends } else { day + 2 })
      (:close(part.name, "tabu", none), true)
    }
    19..=21 => {
      asking = if rng.below(2) == 0 { named } else { part.places.map(place => place.name) }
      can = day <= part.tabu_through and not part.is_disputed and part.is_held_by_just(asking)
      if can { part.tabu_through = 0 }
      (:reopen(part.name, "tabu", asking), can)
    }
    22..=24 => {
      can = is_holder and (part.is_hill or purpose == 0)
      if can { part.places[at].last_days[purpose] = 0 }
      (:withdraw(part.name, purposes[purpose], person), can)
    }
    else => {
      last = if rng.below(3) == 0 { day - 1 + rng.below(8) } else { never_ends }
      can = is_holder and (part.is_hill or purpose == 0) and last >= day
      if can { part.places[at].last_days[purpose] = last }
      last_day: Date? = if last == never_ends { none } else { date(last) }
      (:permit(part.name, purposes[purpose], person, last_day), can)
    }
  }
}

fn Model.record_death(edit self, person: Str) -> Bool {
  if @dead.has(person) { return false }
  @dead.push(person)
  for edit part in @parts {
    if edit part.places.first_where(place => place.name == person) is some(place) {
      place.is_vacant = true
      if part.is_hill { part.sori_through = @day + 4 }
    }
  }

  true
}

fn Model.move_copy(edit self, label: Str, purpose: Int, edit rng: Rng) -> (Event, Bool) {
  is_out = @lent.any(lent => lent.label == label)
  if rng.below(3) == 0 {
    @lent.retain(lent => lent.label != label)
    return (:take_back(label), is_out)
  }

  start = rng.below(100)
  end = start + 1 + rng.below(30)
  can = not is_out and end <= 100
  if can { @lent.push(Lent { label, start, end, purpose }) }
  (:lend(label, "tape", Span { start, end }, purposes[purpose], "a school"), can)
}

fn expect_same(archive: Archive, model: Model) {
  for purpose, name in purposes {
    found = availability(archive, "tape", name)
    seconds = found.stretches.flat_map(stretch => {
      List.filled(stretch.span.end - stretch.span.start, stretch.access is :open)
    })

    expect seconds == List.filled_by(100, second => model.is_open(second, purpose))
    expect Set.of(found.whom_to_ask()) == model.whom_to_ask(purpose)
  }

  due = model.lent.filter(lent => {
    any second in lent.start..lent.end { not model.is_open(second, lent.purpose) }
  })

  expect recalls(archive).map(recall => recall.label).sorted()
    == due.map(lent => lent.label).sorted()
}

test "a random history gives the model's answers on each of its days" (seed: u64) {
  var rng = random.new(seed), model = new_model(), archive = Archive.new(sample_catalog(), date(1))
  var days = List<Model>(), entries = List<Entry>()
  for day in 1..=25 {
    model.day = day
    archive.advance_to(date(day))
    var today = List<Entry>()
    for _ in 0..rng.below(8) {
      (event, can_happen) = model.step(edit rng)
      if can_happen {
        archive.apply(event)
        today.push(Entry { on: date(day), event })
      } else {
        expect archive.apply(event) fails _
      }
    }

    expect_same(archive, model)
    days.push(model)
    entries = today + entries  // The days are entered backward.
  }

  past = days[rng.below(days.size)]
  expect_same(History.new(sample_catalog(), entries).on(date(past.day)), past)
}
