// Which stretches of a recording are open for a purpose or a use, and whom to ask about the rest.
import json
import ./archive { Archive }
import ./custody { Obstacle, Reading }
import ./span { Span, are_apart, is_in_any }
import ./stretches {
  Ruling, Stretch, are_in_order, covers_exactly, divide_each, is_assigned, is_covered, is_usable,
}
import ./wishes { Wishes }

pub type Contact = custodian(Text) | community(Text)

// Without this, a program that adds the library couldn't print one. The name is quoted and escaped.
Contact is Shown {
  fn text(self) -> Text {
    match self {
      :custodian(name) => "custodian({json.encode(name)})"
      :community(name) => "community({json.encode(name)})"
    }
  }
}

pub data ClosedPassage { name: Text, obstacles: List<Obstacle>, ask: List<Contact> }

pub data Availability {
  stretches: List<Stretch>,
  closed_passages: List<ClosedPassage>,
  ask_about_unassigned: Contact?,  // none if every stretch is in a passage
}

// Returns everyone to ask about any of the closed stretches, once each.
pub fn Availability.whom_to_ask(self) -> List<Contact> {
  claim every contact: Contact {
    result.has(contact)
      == (@ask_about_unassigned == contact
        or any passage in @closed_passages { passage.ask.has(contact) })
  }

  var everyone = Set.of(@closed_passages.flat_map(passage => passage.ask))
  if @ask_about_unassigned is some(contact) { everyone.add(contact) }
  everyone.keys()
}

// The second is in a passage of the recording, and every passage that it's in is open.
pub spec fn may_use(archive: Archive, recording: Str, purpose_or_use: Str, second: Int) -> Bool {
  (any _, passage in archive.catalog.passages {
    passage.recording == recording and passage.span.start <= second < passage.span.end
  })
    and every name, passage in archive.catalog.passages {
      if passage.recording == recording and passage.span.start <= second < passage.span.end {
        archive.is_open(name, purpose_or_use)
      }
    }
}

pub spec fn may_use_all(
  archive: Archive,
  recording: Str,
  purpose_or_use: Str,
  excerpts: [Span],
) -> Bool {
  every second: Int {
    if is_in_any(excerpts, second) { may_use(archive, recording, purpose_or_use, second) }
  }
}

// There's someone to ask, and it's never a person who has died, or one side of a dispute.
pub spec fn has_someone_to_ask(archive: Archive, passage: ClosedPassage) -> Bool {
  not passage.ask.is_empty() and every contact in passage.ask {
    if contact is :custodian(person) {
      not archive.dead.has(person)
        and archive.custody.get(passage.name) is some(custody)
        and not custody.is_disputed()
    }
  }
}

// The passage is in this recording, shares a second with an excerpt, and is closed.
pub spec fn closes_part_of(
  archive: Archive,
  name: Str,
  recording: Str,
  excerpts: [Span],
  purpose_or_use: Str,
) -> Bool {
  archive.catalog.passages.get(name) is some(passage)
    and passage.recording == recording
    and (any second in passage.span.start..passage.span.end { is_in_any(excerpts, second) })
    and not archive.is_open(name, purpose_or_use)
}

// The passage's own community has this purpose, or accepts this use.
spec fn has_a_term(archive: Archive, name: Str, purpose_or_use: Str) -> Bool {
  archive.catalog.terms_for(name).purposes.has(purpose_or_use)
    or archive.stance_of_passage(name, purpose_or_use).latest is :accepted(_)
}

// The custodian hasn't permitted the purpose, or some term that the use counts as, or is bound by a
// withdrawal of one that it once counted as.
spec fn has_a_reason(archive: Archive, name: Str, wishes: Wishes, purpose_or_use: Str) -> Bool {
  stance = archive.stance_of_passage(name, purpose_or_use)
  :accepted(terms) = stance.latest else return not wishes.allows(purpose_or_use, archive.day)
  (any term in terms { not wishes.allows(term, archive.day) })
    or any term in stance.given { wishes.has_withdrawn(term) }
}

// While nobody can speak for the passage, or its own community has no term for what's asked, that
// community is asked. Otherwise only its custodians are: all of them during a closure, or else just
// those who have a reason.
pub spec fn asks_the_right_people(
  archive: Archive,
  listed: ClosedPassage,
  purpose_or_use: Str,
) -> Bool {
  archive.catalog.passages.get(listed.name) is some(passage)
    and archive.custody.get(listed.name) is some(custody)
    and if custody.is_settled() and has_a_term(archive, listed.name, purpose_or_use) {
      (every contact in listed.ask { contact is :custodian(person) and custody.is_held_by(person) })
        and every person, seat in custody.seats {
          listed.ask.has(:custodian(person))
            == (custody.has_closure_on(archive.day)
              or has_a_reason(archive, listed.name, seat.wishes, purpose_or_use))
        }
    } else {
      listed.ask == [:community(passage.community)]
    }
}

pub spec fn is_in_a_passage(archive: Archive, recording: Str, second: Int) -> Bool {
  any _, passage in archive.catalog.passages {
    passage.recording == recording and passage.span.start <= second < passage.span.end
  }
}

// The answer lists each closed passage in the excerpts and no other, with a reason and whom to ask.
// It names the recording's community exactly if some second is in no passage.
pub spec fn says_whom_to_ask(
  found: Availability,
  archive: Archive,
  recording: Str,
  excerpts: [Span],
  purpose_or_use: Str,
) -> Bool {
  opaque

  (every name: Text {
    closes_part_of(archive, name, recording, excerpts, purpose_or_use)
      == any listed in found.closed_passages { listed.name == name }
  })
    and (every listed in found.closed_passages {
      not listed.obstacles.is_empty()
        and has_someone_to_ask(archive, listed)
        and asks_the_right_people(archive, listed, purpose_or_use)
    })
    and if every second: Int {
      if is_in_any(excerpts, second) { is_in_a_passage(archive, recording, second) }
    } {
      found.ask_about_unassigned is none
    } else {
      archive.catalog.recordings.get(recording) is some(entry)
        and found.ask_about_unassigned == :community(entry.community)
    }
}

// Such an answer names somebody to ask exactly if a second of the excerpts may not be used.
pub proof fn anything_closed_has_a_contact(
  found: Availability,
  archive: Archive,
  recording: Str,
  excerpts: [Span],
  purpose_or_use: Str,
) {
  require says_whom_to_ask(found, archive, recording, excerpts, purpose_or_use)
  claim found.whom_to_ask().is_empty() == may_use_all(archive, recording, purpose_or_use, excerpts)

  if found.closed_passages.first() is some(listed) {
    prove closes_part_of(archive, listed.name, recording, excerpts, purpose_or_use)
    prove found.whom_to_ask().has(listed.ask[0])
  }
}

// Answers for the whole of a recording, on the archive's day. Fails with a Refusal if there's no
// such recording, or what's asked is neither a use nor a purpose of one of its communities.
pub fn availability(archive: Archive, recording: Str, purpose_or_use: Str) -> Availability {
  claim succeeds
    == (archive.catalog.recordings.get(recording) is some(known)
      and archive.catalog.knows_purpose_or_use(known, purpose_or_use))

  claim if succeeds {
    covers_exactly(result.stretches, 0, archive.catalog.recordings[recording].seconds)
  }

  claim if succeeds {
    every stretch in result.stretches {
      every second in stretch.span.start..stretch.span.end {
        (stretch.access is :open) == may_use(archive, recording, purpose_or_use, second)
      }
    }
  }

  claim if succeeds {
    whole = Span { start: 0, end: archive.catalog.recordings[recording].seconds }
    says_whom_to_ask(result, archive, recording, [whole], purpose_or_use)
  }

  // Nobody is told that something is closed, and left with no one to ask.
  claim if succeeds {
    result.whom_to_ask().is_empty() == result.stretches.all(stretch => stretch.access is :open)
  }

  entry = archive.catalog.recording(recording)
  archive.catalog.check_purpose_or_use(entry, purpose_or_use)
  found = excerpt_availability(archive, recording, [entry.whole()], purpose_or_use)
  proof anything_closed_has_a_contact(found, archive, recording, [entry.whole()], purpose_or_use)
  found
}

// Answers for some parts of a recording that's in the catalog.
pub fn excerpt_availability(
  archive: Archive,
  recording: Str,
  excerpts: [Span],
  purpose_or_use: Str,
) -> Availability {
  require archive.catalog.recordings.has(recording)
  claim every second: Int {
    is_covered(result.stretches, second) == is_in_any(excerpts, second)
  }

  claim if are_apart(excerpts) { are_in_order(result.stretches) }
  claim if excerpts is [whole] { covers_exactly(result.stretches, whole.start, whole.end) }
  claim every stretch in result.stretches {
    every second in stretch.span.start..stretch.span.end {
      (stretch.access is :open) == may_use(archive, recording, purpose_or_use, second)
    }
  }

  claim result.stretches.all(stretch => stretch.access is :open)
    == may_use_all(archive, recording, purpose_or_use, excerpts)

  claim says_whom_to_ask(result, archive, recording, excerpts, purpose_or_use)

  rulings = rulings_for(archive, recording, purpose_or_use)
  stretches = divide_each(excerpts, rulings)
  closed = rulings.filter(ruling => not ruling.is_open and ruling.span.overlaps_any(excerpts))
  closed_passages = closed.map(ruling => closed_passage(archive, ruling.passage, purpose_or_use))
  prove every ruling in rulings {
    closes_part_of(archive, ruling.passage, recording, excerpts, purpose_or_use)
      == (not ruling.is_open and ruling.span.overlaps_any(excerpts))
  }

  prove every name: Text {
    closes_part_of(archive, name, recording, excerpts, purpose_or_use)
      == any ruling in closed { ruling.passage == name }
  }

  prove every i, ruling in closed { closed_passages[i].name == ruling.passage }

  ask_about_unassigned: Contact? = if stretches.any(stretch => stretch.access is :unassigned) {
    :community(archive.catalog.recordings[recording].community)
  } else {
    none
  }

  Availability { stretches, closed_passages, ask_about_unassigned }
}

fn rulings_for(archive: Archive, recording: Str, purpose_or_use: Str) -> List<Ruling> {
  require archive.catalog.recordings.has(recording)
  claim every second: Int {
    is_usable(result, second) == may_use(archive, recording, purpose_or_use, second)
  }

  claim every second: Int {
    is_assigned(result, second) == is_in_a_passage(archive, recording, second)
  }

  claim every name, passage in archive.catalog.passages {
    passage.recording != recording or any ruling in result { ruling.passage == name }
  }

  claim every ruling in result {
    archive.catalog.passages.get(ruling.passage) is some(passage)
      and passage.recording == recording
      and passage.span == ruling.span
      and ruling.is_open == archive.is_open(ruling.passage, purpose_or_use)
  }

  archive.catalog.recordings[recording].passages.map(name => Ruling {
    passage: name,
    span: archive.catalog.passages[name].span,
    is_open: is_passage_open(archive, name, purpose_or_use),
  })
}

// This runs for every passage of every copy that's out, so it looks up a reading only for a use. A
// purpose that the community lacks has no permission either, and no reason is needed here.
fn is_passage_open(archive: Archive, name: Str, purpose_or_use: Str) -> Bool {
  proved require archive.catalog.passages.has(name)
  claim result == archive.is_open(name, purpose_or_use)

  is_use = archive.catalog.uses.has(purpose_or_use)
  reading = if is_use {
    archive.reading(name, purpose_or_use)
  } else {
    Reading.own_term(purpose_or_use)
  }

  archive.custody[name].allows(reading, archive.day)
}

fn closed_passage(archive: Archive, name: Str, purpose_or_use: Str) -> ClosedPassage {
  require archive.catalog.passages.has(name)
  claim archive.is_open(name, purpose_or_use) or has_someone_to_ask(archive, result)
  claim result.name == name and asks_the_right_people(archive, result, purpose_or_use)
  claim result.obstacles.is_empty() == archive.is_open(name, purpose_or_use)

  custody = archive.custody[name]
  reading = archive.reading(name, purpose_or_use)
  ask: List<Contact> = match custody.referral(reading, archive.day) {
    :community => [:community(archive.catalog.passages[name].community)]
    :custodians(names) => names.map(person => Contact.custodian(person))
  }

  ClosedPassage { name, obstacles: custody.obstacles(reading, archive.day), ask }
}
