// What doesn't change from day to day: communities and their terms, uses, people, recordings and
// passages. Every name has to be added before it's used, so a misspelled one is refused.
//
// A `purpose` is one community's own word, and a `use` is the center's. A question or a loan may be
// for either, and that's a `purpose_or_use`, except in the library's public names.
import time { Date }
import ./custody { Closure, Inheritance }
import ./refusal { Refusal }
import ./span { Span }

pub type Days = Int where it >= 1
pub type Length = Int where it >= 1

// A community's own word for a kind of closure.
pub data ClosureTerm {
  meaning: Text,
  usual_days: Days? = none,   // none if it lasts until the custodians lift it
  is_mourning: Bool = false,  // whether a custodian's death begins it
}

// Returns a closure of the usual length, in which `first_day` counts as the first of the days. One
// that would end beyond the calendar has no last day.
pub fn ClosureTerm.closure(self, term: Str, first_day: Date) -> Closure {
  claim result.term == term and result.first_day == first_day
  claim if result.last_day is some(last) {
    @usual_days is some(days) and last.day_number() - first_day.day_number() + 1 == days
  } else if @usual_days is some(days) {
    first_day.day_number() + days - 1 > Date { year: 9999, month: 12, day: 31 }.day_number()
  }

  last_day = if @usual_days is some(days) { first_day.plus_days(days - 1) } else { none }
  Closure { term, first_day, last_day }
}

pub data Community {
  contact: Text,  // the council or office that speaks when no custodian can
  inheritance: Inheritance,
  purposes: Map<Text, Text> = Map(),  // each term's meaning
  closures: Map<Text, ClosureTerm> = Map(),
}

pub data Recording { title: Text, community: Text, seconds: Length, passages: List<Text> }

pub fn Recording.whole(self) -> Span { Span { start: 0, end: @seconds } }

// A passage follows its own community's terms, which needn't be those of its recording's.
pub data Passage { recording: Text, span: Span, community: Text, first_custodians: List<Text> }

// Each Map is keyed by name.
pub type Catalog {
  pub readonly communities: Map<Text, Community> = Map(),
  pub readonly uses: Map<Text, Text> = Map(),    // each one's meaning, in the center's own words
  pub readonly people: Map<Text, Text> = Map(),  // how to reach each person
  pub readonly recordings: Map<Text, Recording> = Map(),
  pub readonly passages: Map<Text, Passage> = Map(),
}
  // A recording lists all of its passages, and no others.
  claim every name, passage in @passages {
    @recordings.get(passage.recording) is some(recording) and recording.passages.has(name)
  }
  claim every name, recording in @recordings {
    every listed in recording.passages {
      @passages.get(listed) is some(passage) and passage.recording == name
    }
  }

  claim every _, recording in @recordings { @communities.has(recording.community) }
  claim every _, passage in @passages { @communities.has(passage.community) }
  claim every _, passage in @passages {
    every custodian in passage.first_custodians { @people.has(custodian) }
  }

  // No part of a passage is beyond its recording, where an answer wouldn't reach.
  claim every _, passage in @passages {
    @recordings.get(passage.recording) is some(recording) and passage.span.end <= recording.seconds
  }

  // A name is never both a use and a purpose, so no custodian speaks about a use.
  claim every _, community in @communities {
    every term, _ in community.purposes { not @uses.has(term) }
  }

  // A later declaration never changes an earlier one.
  claim every method {
    (every name, was in old @communities { @communities.get(name) is some(now) and now.keeps(was) })
      and (every name, meaning in old @uses { @uses.get(name) == meaning })
      and (every name, contact in old @people { @people.get(name) == contact })
      and (every name, passage in old @passages { @passages.get(name) == passage })
      and every name, was in old @recordings {
        @recordings.get(name) is some(now) and now == Recording { ..was, passages: now.passages }
      }
  }

// It says all that it said before, and may have more terms.
spec fn Community.keeps(self, was: Community) -> Bool {
  @contact == was.contact
    and @inheritance == was.inheritance
    and (every term, meaning in was.purposes { @purposes.get(term) == meaning })
    and every term, closure in was.closures { @closures.get(term) == closure }
}

// The community whose terms a passage follows. A name that isn't a passage's has no terms.
pub spec fn Catalog.terms_for(self, name: Str) -> Community {
  if @passages.get(name) is some(passage) and @communities.get(passage.community) is some(own) {
    return own
  }

  Community { contact: "", inheritance: :lapse }
}

// It's a use, or the recording's community has this term, or that of one of its passages does.
internal spec fn Catalog.knows_purpose_or_use(
  self,
  recording: Recording,
  purpose_or_use: Str,
) -> Bool {
  @uses.has(purpose_or_use)
    or (@communities.get(recording.community) is some(own) and own.purposes.has(purpose_or_use))
    or any name in recording.passages { @terms_for(name).purposes.has(purpose_or_use) }
}

// The same, by the name that other programs' claims know it by.
pub spec fn Catalog.knows_purpose(self, recording: Recording, purpose: Str) -> Bool {
  @knows_purpose_or_use(recording, purpose)
}

// The community and the use are known, and the terms are one or more of that community's purposes.
pub spec fn Catalog.may_accept(self, name: Str, use: Str, terms: [Text]) -> Bool {
  opaque

  @communities.get(name) is some(community)
    and @uses.has(use)
    and not terms.is_empty()
    and every term in terms { community.purposes.has(term) }
}

// The names are those of one or more of this recording's passages.
pub spec fn Catalog.are_passages_of(self, recording: Str, names: [Text]) -> Bool {
  opaque

  not names.is_empty() and every name in names {
    @passages.get(name) is some(passage) and passage.recording == recording
  }
}

pub fn Catalog.new() -> Catalog { Catalog {} }

pub fn Catalog.add_community(edit self, name: Str, contact: Str, inheritance: Inheritance)
    fails Refusal {
  claim if succeeds { @communities.get(name) == Community { contact, inheritance } }

  if @communities.has(name) { fail Refusal.duplicate(:community, name) }
  @communities[name] = Community { contact, inheritance }
}

pub fn Catalog.add_purpose(edit self, community: Str, term: Str, meaning: Str) fails Refusal {
  claim if succeeds { @communities[community].purposes.get(term) == meaning }

  if @community(community).purposes.has(term) { fail Refusal.duplicate(:purpose, term) }
  if @uses.has(term) { fail Refusal.duplicate(:use, term) }
  @communities[community].purposes[term] = meaning
}

// Names a use, for which each community can then say which of its own purposes it counts as.
pub fn Catalog.add_use(edit self, name: Str, meaning: Str) fails Refusal {
  claim if succeeds { @uses.get(name) == meaning }

  if @uses.has(name) { fail Refusal.duplicate(:use, name) }
  if @communities.any((_, community) => community.purposes.has(name)) {
    fail Refusal.duplicate(:purpose, name)
  }

  @uses[name] = meaning
}

pub fn Catalog.add_closure(edit self, community: Str, term: Str, take closure: ClosureTerm)
    fails Refusal {
  claim if succeeds { @communities[community].closures.get(term) == old closure }

  if @community(community).closures.has(term) { fail Refusal.duplicate(:closure, term) }
  @communities[community].closures[term] = closure
}

pub fn Catalog.add_person(edit self, name: Str, contact: Str) fails Refusal {
  claim if succeeds { @people.get(name) == contact }

  if @people.has(name) { fail Refusal.duplicate(:person, name) }
  @people[name] = contact
}

pub fn Catalog.add_recording(edit self, name: Str, community: Str, seconds: Int, title: Str)
    fails Refusal {
  claim if succeeds {
    @recordings.get(name) is some(added)
      and added.title == title
      and added.community == community
      and added.seconds == seconds
  }

  if @recordings.has(name) { fail Refusal.duplicate(:recording, name) }
  @check_community(community)
  if seconds <= 0 { fail Refusal.empty_recording }
  @recordings[name] = Recording { title, community, seconds, passages: [] }
}

pub fn Catalog.add_passage(edit self, name: Str, take passage: Passage) fails Refusal {
  claim if succeeds { @passages.get(name) == old passage }

  if @passages.has(name) { fail Refusal.duplicate(:passage, name) }
  @check_within(passage.recording, passage.span)
  @check_community(passage.community)
  for custodian in passage.first_custodians { @check_person(custodian) }

  @recordings[passage.recording].passages.push(name)
  @passages[name] = passage
}

internal fn Catalog.community(self, name: Str) -> read Community {
  @communities.get(name) else fail Refusal.unknown(:community, name)
}

internal fn Catalog.recording(self, name: Str) -> read Recording {
  @recordings.get(name) else fail Refusal.unknown(:recording, name)
}

internal fn Catalog.passage(self, name: Str) -> read Passage {
  @passages.get(name) else fail Refusal.unknown(:passage, name)
}

internal fn Catalog.check_community(self, name: Str) {
  if not @communities.has(name) { fail Refusal.unknown(:community, name) }
}

internal fn Catalog.check_passage(self, name: Str) {
  if not @passages.has(name) { fail Refusal.unknown(:passage, name) }
}

internal fn Catalog.check_person(self, name: Str) {
  if not @people.has(name) { fail Refusal.unknown(:person, name) }
}

internal fn Catalog.check_use(self, name: Str) {
  if not @uses.has(name) { fail Refusal.unknown(:use, name) }
}

internal fn Catalog.check_within(self, recording: Str, span: Span) {
  length = @recording(recording).seconds
  if span.end > length { fail Refusal.past_the_end(recording, length) }
}

// Returns the recording's passages that have these names, once each and in the order declared.
internal fn Catalog.select_passages(self, recording: Str, names: [Text]) -> List<Text> {
  claim succeeds == @are_passages_of(recording, names)
  claim if succeeds {
    every name: Text { result.has(name) == names.has(name) }
  }

  declared = @recording(recording).passages
  if names.is_empty() { fail Refusal.no_passage_named }
  for name in names {
    if @passage(name).recording != recording { fail Refusal.not_in_recording(name, recording) }
  }

  named = Set.of(names)
  declared.filter(name => named.has(name))
}

// Returns the recording's community, and then any others that have a passage in it.
internal fn Catalog.communities_in(self, recording: Recording) -> List<Text> {
  claim every name: Text {
    result.has(name)
      == (name == recording.community or any listed in recording.passages {
        @passages.get(listed) is some(passage) and passage.community == name
      })
  }

  var names: List<Text> = [recording.community]
  for passage in recording.passages { names.push_unique(@passages[passage].community) }
  names
}

// Whether two of the recording's communities have this purpose, and give it different meanings.
internal fn Catalog.is_ambiguous(self, recording: Recording, purpose: Str) -> Bool {
  meanings = @communities_in(recording).filter_map(name => @communities[name].purposes.get(purpose))
  meanings.any(meaning => meaning != meanings[0])
}

// Any use can be asked about, and so can a purpose that one of the recording's communities has.
internal fn Catalog.check_purpose_or_use(self, recording: Recording, purpose_or_use: Str) {
  claim succeeds == @knows_purpose_or_use(recording, purpose_or_use)

  if @uses.has(purpose_or_use) { return }
  if not @communities_in(recording).any(name => @communities[name].purposes.has(purpose_or_use)) {
    fail Refusal.unknown_term(recording.community, purpose_or_use)
  }
}
