// Which stretches of a recording may be used for a purpose, and whom to ask about the rest.
import ./archive { Archive }
import ./custody { Obstacle }
import ./span { Span }
import ./stretches { Ruling, Stretch, covers_exactly, divide, is_usable }

pub type Contact = custodian(Text) | community(Text)

pub data ClosedPassage { name: Text, obstacles: List<Obstacle>, ask: List<Contact> }

pub data Availability {
  stretches: List<Stretch>,
  closed_passages: List<ClosedPassage>,
  ask_about_unassigned: Contact?,  // none if every stretch is in a passage
}

// Returns everyone to ask about any of the closed stretches, once each.
pub fn Availability.whom_to_ask(self) -> List<Contact> {
  var everyone = Set.of(@closed_passages.flat_map(passage => passage.ask))
  if @ask_about_unassigned is some(contact) { everyone.add(contact) }
  everyone.keys()
}

// The second is in a passage of the recording, and every passage that it's in is open.
pub spec fn may_use(archive: Archive, recording: Str, purpose: Str, second: Int) -> Bool {
  (any _, passage in archive.catalog.passages {
    passage.recording == recording and passage.span.start <= second < passage.span.end
  })
    and every name, passage in archive.catalog.passages {
      if passage.recording == recording and passage.span.start <= second < passage.span.end {
        archive.custody.get(name) is some(custody) and custody.is_open(purpose, archive.day)
      }
    }
}

// There's someone to ask, and it's never a person who has died, or one side of a dispute.
pub spec fn has_someone_to_ask(archive: Archive, passage: ClosedPassage) -> Bool {
  not passage.ask.is_empty() and every contact in passage.ask {
    if contact is :custodian(person) {
      not archive.dead.has(person)
        and archive.custody.get(passage.name) is some(custody)
        and not custody.is_disputed()
    }
  }
}

// Answers for the whole of a recording, on the archive's day. Fails with a Refusal if there's no
// such recording, or none of its communities has such a purpose.
pub fn availability(archive: Archive, recording: Str, purpose: Str) -> Availability {
  claim if succeeds {
    covers_exactly(result.stretches, 0, archive.catalog.recordings[recording].seconds)
  }

  claim if succeeds {
    every stretch in result.stretches {
      every second in stretch.span.start..stretch.span.end {
        (stretch.access is :open) == may_use(archive, recording, purpose, second)
      }
    }
  }

  claim if succeeds {
    every passage in result.closed_passages { has_someone_to_ask(archive, passage) }
  }

  entry = archive.catalog.recording(recording)
  archive.catalog.check_purpose(entry, purpose)
  excerpt_availability(archive, recording, entry.whole(), purpose)
}

// Answers for part of a recording that's in the catalog.
pub fn excerpt_availability(
  archive: Archive,
  recording: Str,
  excerpt: Span,
  purpose: Str,
) -> Availability {
  require archive.catalog.recordings.has(recording)
  claim covers_exactly(result.stretches, excerpt.start, excerpt.end)
  claim every stretch in result.stretches {
    every second in stretch.span.start..stretch.span.end {
      (stretch.access is :open) == may_use(archive, recording, purpose, second)
    }
  }

  claim result.stretches.all(stretch => stretch.access is :open)
    == every second in excerpt.start..excerpt.end { may_use(archive, recording, purpose, second) }

  claim every passage in result.closed_passages { has_someone_to_ask(archive, passage) }

  rulings = rulings_for(archive, recording, purpose)
  stretches = divide(excerpt, rulings)
  closed_passages = rulings
    .filter(ruling => not ruling.is_open and ruling.span.overlaps(excerpt))
    .map(ruling => closed_passage(archive, ruling.passage, purpose))

  ask_about_unassigned: Contact? = if stretches.any(stretch => stretch.access is :unassigned) {
    :community(archive.catalog.recordings[recording].community)
  } else {
    none
  }

  Availability { stretches, closed_passages, ask_about_unassigned }
}

fn rulings_for(archive: Archive, recording: Str, purpose: Str) -> List<Ruling> {
  require archive.catalog.recordings.has(recording)
  claim every second: Int {
    is_usable(result, second) == may_use(archive, recording, purpose, second)
  }

  archive.catalog.recordings[recording].passages.map(name => Ruling {
    passage: name,
    span: archive.catalog.passages[name].span,
    is_open: archive.custody[name].obstacles(purpose, archive.day).is_empty(),
  })
}

fn closed_passage(archive: Archive, name: Str, purpose: Str) -> ClosedPassage {
  require archive.catalog.passages.has(name)
  claim archive.custody[name].is_open(purpose, archive.day) or has_someone_to_ask(archive, result)

  custody = archive.custody[name]
  ask: List<Contact> = match custody.referral(purpose, archive.day) {
    :community => [:community(archive.catalog.passages[name].community)]
    :custodians(names) => names.map(person => Contact.custodian(person))
  }

  ClosedPassage { name, obstacles: custody.obstacles(purpose, archive.day), ask }
}
