import ./custody { Obstacle }
import ./dates { march }
import ./sample { open_archive, sample_catalog }

fn Archive.obstacles(self, passage: Str, purpose_or_use: Str = "teaching") -> List<Obstacle> {
  @custody[passage].obstacles(@reading(passage, purpose_or_use), @day)
}

test "a death vacates all of that person's passages, and begins their mourning" {
  var archive = open_archive()
  archive.apply(:death("Lei"))
  mourning = Closure { term: "sori", first_day: march(1), last_day: march(5) }
  expect archive.obstacles(each("story", "song")) == [:vacant("Lei"), :closure(mourning)]
  expect archive.obstacles("chant") == []

  archive.apply(:succession("story", "Lei", ["Sera"]))
  archive.advance_to(march(5))
  expect archive.obstacles("story") == [:closure(mourning)]

  archive.advance_to(march(6))
  expect archive.obstacles("story") == []
  expect archive.obstacles("song") == [:vacant("Lei")]
}

test "a death begins every mourning term, each for its own length, and no other closure" {
  var catalog = sample_catalog()
  catalog.add_closure("Hill", "krae", ClosureTerm { meaning: "weeping", is_mourning: true })
  silence = ClosureTerm { meaning: "silence", usual_days: 1, is_mourning: true }
  catalog.add_closure("Hill", "kwaet", silence)
  var archive = Archive.new(catalog, march(1))
  archive.apply(:death("Lei"))
  expect archive.custody[each("story", "song")].closures == [
    Closure { term: "sori", first_day: march(1), last_day: march(5) },
    Closure { term: "krae", first_day: march(1), last_day: none },
    Closure { term: "kwaet", first_day: march(1), last_day: march(1) },
  ]
}

test "someone who stepped down is mourned until their place is filled" {
  var archive = open_archive()
  archive.apply(:step_down("story", "Lei"))
  archive.apply(:succession("song", "Lei", ["Sera"]))
  archive.advance_to(march(2))
  archive.apply(:death("Lei"))
  expect archive.obstacles("story") is [:vacant(_), :closure(_)]
  expect archive.obstacles("song") == []
}

test "a passage follows its own community's terms" {
  var archive = open_archive()
  expect archive.apply(:permit("chant", "radio", "Vira", none)) fails :unknown_term("Bay", "radio")
  expect archive.apply(:withdraw("chant", "radio", "Vira")) fails :unknown_term("Bay", "radio")
  expect archive.apply(:close("chant", "sori", none)) fails :unknown_term("Bay", "sori")

  archive.apply(:death("Vira"))
  archive.apply(:succession("chant", "Vira", ["Sera"]))
  expect archive.obstacles("chant") == [:no_permission("Sera")]
}

test "a closure lasts as long as its entry says, or else as long as is usual" {
  var archive = open_archive()
  archive.apply(:close("story", "tabu", none))
  archive.apply(:close("song", "sori", march(20)))
  archive.apply(:close("chant", "tabu", none))
  expect archive.obstacles("story") is [:closure(Closure { last_day: none, .. })]
  expect archive.custody["song"].closures[0].last_day == march(20)
  expect archive.custody["chant"].closures[0].last_day == march(3)
}

test "a closure whose usual length goes beyond the calendar never ends" {
  term = ClosureTerm { meaning: "for good", usual_days: Int.max_value() }
  expect term.closure("tabu", march(1)).last_day is none
}

test "a withdrawal that names no purpose covers them all" {
  var archive = open_archive()
  archive.apply(:withdraw("story", none, "Lei"))
  expect archive.obstacles("story", each("teaching", "radio"))
    == [:withdrawn("Lei", "Lei", march(1))]
}

test "a withdrawal of every purpose covers the passage's own terms, and not its recording's" {
  var catalog = sample_catalog()
  catalog.add_purpose("Bay", "dance", "danced to at a feast")
  var archive = Archive.new(catalog, march(1))
  archive.apply(:permit("chant", "dance", "Vira", none))
  archive.apply(:withdraw("chant", none, "Vira"))
  expect archive.obstacles("chant", each("teaching", "dance"))
    == [:withdrawn("Vira", "Vira", march(1))]
  expect archive.custody["chant"].wish("Vira", "radio") is none
  expect archive.obstacles("chant", "radio") == [:no_such_term("Bay", "radio")]
}

test "someone who has died can't inherit, claim or be given a passage" {
  var archive = open_archive()
  archive.apply(:death("Sera"))
  archive.apply(:dispute("song", ["Vira"]))
  expect archive.apply(:death("Sera")) fails :has_died("Sera")
  expect archive.apply(:succession("story", "Lei", ["Sera"])) fails :has_died("Sera")
  expect archive.apply(:dispute("story", ["Sera"])) fails :has_died("Sera")
  expect archive.apply(:settle("song", ["Sera"])) fails :has_died("Sera")
}

test "a community's word replaces its last, and the terms that it gave are remembered" {
  var archive = open_archive()
  archive.apply(:accept("Hill", "lesson", ["radio", "radio"]))
  expect archive.look_up_stance("Hill", "lesson")
    == Stance { latest: :accepted(Set.of(["radio"])), given: Set.of(["radio"]) }

  archive.apply(:decline("Hill", "lesson"))
  expect archive.look_up_stance("Hill", "lesson").latest == :declined(march(1))

  archive.apply(:accept("Hill", "lesson", ["teaching"]))
  expect archive.look_up_stance("Hill", "lesson").latest == :accepted(Set.of(["teaching"]))
  expect archive.look_up_stance("Hill", "lesson").given.keys() == ["teaching", "radio"]
  expect archive.look_up_stance("Bay", "lesson") == Stance {}
    and archive.custody == open_archive().custody
}

test "an accept with no term, or with a wrong one, changes nothing" {
  var archive = open_archive()
  expect archive.apply(:accept("Bay", "lesson", [])) fails :no_term_named
  expect archive.apply(:accept("Bay", "lesson", ["teaching", "radio"])) fails :unknown_term(_, _)
  expect archive.stances.is_empty()
}

test "an event can't name a passage or a person that isn't in the catalog" {
  var archive = open_archive()
  expect archive.apply(:death("lei")) fails :unknown(:person, "lei")

  events: List<Event> = [
    :permit("x", "radio", "Lei", none),
    :withdraw("x", none, "Lei"),
    :close("x", "tabu", none),
    :reopen("x", "tabu", ["Lei"]),
    :step_down("x", "Lei"),
    :succession("x", "Lei", ["Sera"]),
    :dispute("x", ["Sera"]),
    :settle("x", ["Sera"]),
  ]
  for event in events { expect archive.apply(event) fails :unknown(:passage, "x") }
}
