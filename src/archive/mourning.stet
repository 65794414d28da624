// Deaths, the mourning that they begin, and who has had a place on the day.
part of archive

// The person has a place in the passage, vacant or not, or had one earlier on the archive's day.
internal spec fn Archive.has_had_place(self, person: Str, passage: Str) -> Bool {
  (@custody.get(passage) is some(custody) and custody.seats.has(person))
    or (@handed_over.get(person) is some(passages) and passages.has(passage))
}

spec fn Archive.has_had_no_place(self, person: Str) -> Bool {
  every name, _ in @custody { not @has_had_place(person, name) }
}

// Nobody who has had a place today is forgotten, and nobody is counted who hasn't had one.
spec fn remembers_places(now: Archive, was: Archive) -> Bool {
  every name, custody in now.custody {
    every person: Text {
      now.has_had_place(person, name)
        == (was.has_had_place(person, name) or custody.seats.has(person))
    }
  }
}

// A death reaches every passage in which the person has had a place today, and no other.
spec fn mourns_everywhere(now: Archive, was: Archive, person: Str) -> Bool {
  every name, before in was.custody {
    if was.has_had_place(person, name) {
      mourns(now.custody[name], before, person, now.catalog.terms_for(name), now.day)
    } else {
      identical(now.custody[name], before)
    }
  }
}

// A death takes effect at once, and for good. One that reaches no passage is noted, and no other
// is.
spec fn lists_the_dead(now: Archive, was: Archive, event: Event) -> Bool {
  (if event is :death(person) { now.dead.has(person) })
    and (every person in was.dead { now.dead.has(person) })
    and every person: Text {
      now.died_without_place.has(person)
        == (was.died_without_place.has(person)
          or (event == :death(person) and was.has_had_no_place(person)))
    }
}

// The person's place is vacant if they still had it, and otherwise no place has changed. Each of
// the community's mourning terms began on that day for its usual length, and the passage has lost
// none of its restrictions.
pub spec fn mourns(now: Custody, was: Custody, person: Str, terms: Community, day: Date) -> Bool {
  opaque

  has_left = if was.seats.has(person) {
    now.seats.get(person) is some(seat) and seat.is_vacant
  } else {
    identical(now.seats, was.seats)
  }

  has_left
    and has_same_places(now, was)
    and (every name, term in terms.closures {
      if term.is_mourning { now.closures.has(term.closure(name, day)) }
    })
    and every restriction: Restriction { not restriction.is_lifted(was, now) }
}

// Remembers that these people had places in the passage today, in case one of them dies today.
fn Archive.note_handover(edit self, passage: Str, people: [Text]) {
  claim identical(self, Archive { ..old self, handed_over: @handed_over })
  claim every person: Text {
    every name: Text {
      @has_had_place(person, name)
        == ((old self).has_had_place(person, name) or (name == passage and people.has(person)))
    }
  }

  for person in people { @handed_over.get_or_insert(person, Set()).add(passage) }
}

// One entry reaches every passage in which the person has had a place today, so none stays open by
// oversight, or by the order of the day's entries.
fn Archive.record_death(edit self, person: Str) {
  claim if fails { identical(self, old self) }
  claim succeeds == (@catalog.people.has(person) and not (old @dead).has(person))
  claim if succeeds { mourns_everywhere(self, old self, person) }
  claim if succeeds { lists_the_dead(self, old self, :death(person)) }

  // It gives nobody a place, lifts no restriction and gives no consent.
  claim every name, was in old @custody { has_same_places(@custody[name], was) }
  claim every name, was in old @custody {
    every restriction: Restriction { not restriction.is_lifted(was, @custody[name]) }
  }

  claim every name, was in old @custody {
    every purpose: Text {
      every day: Date {
        if @custody[name].has_consent(purpose, day) { was.has_consent(purpose, day) }
      }
    }
  }

  @check_living([person])
  spec before = self
  handed_over = @handed_over.get(person)
  var had_place = false
  for passage, edit custody in @custody {
    invariant every name, was in before.custody {
      @custody.get(name) is some(now)
        and if before.has_had_place(person, name) and not _rest.has(name) {
          mourns(now, was, person, @catalog.terms_for(name), @day)
        } else {
          identical(now, was)
        }
    }

    invariant had_place == any name, _ in before.custody {
      before.has_had_place(person, name) and not _rest.has(name)
    }

    if custody.seats.has(person) or (handed_over is some(passages) and passages.has(passage)) {
      had_place = true
      mourn(edit custody, person, @catalog.communities[@catalog.passages[passage].community], @day)
    }
  }

  @dead.add(person)
  if not had_place { @died_without_place.add(person) }
}

fn mourn(edit custody: Custody, person: Str, community: Community, day: Date) {
  claim succeeds and mourns(custody, old custody, person, community, day)
  claim not custody.is_held_by(person)
  claim every other: Text {
    if custody.is_held_by(other) { (old custody).is_held_by(other) }
  }

  claim every purpose: Text {
    every on: Date {
      if custody.has_consent(purpose, on) { (old custody).has_consent(purpose, on) }
    }
  }

  if custody.is_held_by(person) { custody.vacate(person) }
  for name, term in community.closures {
    if term.is_mourning { custody.close(term.closure(name, day)) }
  }
}
