// A catalog and its dated entries, from which the state on any day can be worked out.
import time { Date }
import ./archive { Archive, mourns }
import ./catalog { Catalog, Community }
import ./event { Event }
import ./refusal { Refusal }
import ./restriction { Restriction }
import ./stance { Word }

pub data Entry { on: Date, event: Event }

// `index` is the entry's position in the list that was given.
pub data BadEntry { index: Size, refusal: Refusal }

pub type History {
  pub readonly catalog: Catalog,
  pub readonly entries: List<Entry>,  // in the order in which they took effect
}
  claim every later in 0..@entries.size {
    every earlier in 0..later { @entries[earlier].on <= @entries[later].on }
  }

// The state once each of these entries has been applied on its own day, if none is refused.
pub spec fn replayed(start: Archive, entries: [Entry]) -> Archive? {
  last = entries.last() else return start
  after_entry(try replayed(start, entries[..entries.size - 1]), last)
}

// Only `replayed` calls this, since a claim can't edit an archive itself.
fn after_entry(archive: Archive, entry: Entry) -> Archive? {
  if entry.on < archive.day { return none }
  var next = copy archive
  next.advance_to(entry.on)
  next.apply(entry.event) catch _ { return none }
  next
}

// Whoever has a place in a passage at some point in a day is mourned there when they die that day,
// whatever entries come between.
pub proof fn is_mourned_in_any_order(start: Archive, between: [Entry], name: Text, person: Text) {
  require start.custody.get(name) is some(custody) and custody.seats.has(person)
  require every entry in between { entry.on == start.day }
  claim if replayed(start, between) is some(before)
      and after_entry(before, Entry { on: start.day, event: :death(person) }) is some(after) {
    every word, term in start.catalog.terms_for(name).closures {
      if term.is_mourning {
        after.custody[name].closures.has(term.closure(word, start.day))
      }
    }
  }

  place_is_remembered(start, between, name, person)
  if replayed(start, between) is some(before)
      and after_entry(before, Entry { on: start.day, event: :death(person) }) is some(after) {
    terms = start.catalog.terms_for(name)
    prove mourns(after.custody[name], before.custody[name], person, terms, start.day)
  }
}

proof fn place_is_remembered(start: Archive, entries: [Entry], name: Text, person: Text) {
  require start.custody.get(name) is some(custody) and custody.seats.has(person)
  require every entry in entries { entry.on == start.day }
  claim if replayed(start, entries) is some(end) {
    identical(end.catalog, start.catalog)
      and end.day == start.day
      and end.has_had_place(person, name)
  }

  if not entries.is_empty() {
    place_is_remembered(start, entries[..entries.size - 1], name, person)
  }
}

// Whether these entries, in order, leave the restriction on the passage `name`: one of them began
// it, and none since may have ended it. A passage has no consent to start with.
pub spec fn is_left_by(
  entries: [Entry],
  restriction: Restriction,
  name: Str,
  terms: Community,
) -> Bool {
  last = entries.last() else return restriction is :no_consent(_, _) | :no_own_consent(_, _, _)
  restriction.begins_with(last.event, name, terms, last.on)
    or (is_left_by(entries[..entries.size - 1], restriction, name, terms)
      and not restriction.may_end_with(last.event, name))
}

// The copy was lent, and hasn't come back since.
pub spec fn is_out_after(entries: [Entry], label: Str) -> Bool {
  last = entries.last() else return false
  match last.event {
    :lend(lent, _, _, _, _) | :lend_passages(lent, _, _, _, _) if lent == label => true
    :take_back(returned) if returned == label => false
    else => is_out_after(entries[..entries.size - 1], label)
  }
}

// The archive has each restriction and death that these entries leave, and just the copies that
// they leave out.
pub spec fn reflects(archive: Archive, entries: [Entry]) -> Bool {
  opaque

  (every name, custody in archive.custody {
    every restriction: Restriction {
      if is_left_by(entries, restriction, name, archive.catalog.terms_for(name)) {
        restriction.holds_in(custody)
      }
    }
  })
    and (every entry in entries {
      if entry.event is :death(person) { archive.dead.has(person) }
    })
    and every label: Text { archive.loans.has(label) == is_out_after(entries, label) }
}

// The word is that of the community's last accept or decline of the use, if it has made any.
pub spec fn is_latest_word(word: Word, entries: [Entry], community: Str, use: Str) -> Bool {
  last = entries.last() else return word is :unsaid
  if not last.event.is_word_on(community, use) {
    return is_latest_word(word, entries[..entries.size - 1], community, use)
  }

  :accept(_, _, terms) = last.event else return word == :declined(last.on)
  word is :accepted(accepted) and every term: Text { accepted.has(term) == terms.has(term) }
}

// One of the community's accepts gave this term for the use.
pub spec fn was_given(entries: [Entry], community: Str, use: Str, term: Str) -> Bool {
  any entry in entries {
    entry.event is :accept(by, about, terms)
      and by == community
      and about == use
      and terms.has(term)
  }
}

// The archive has each community's latest word on each use, and just the terms that it ever gave.
pub spec fn has_stances_from(archive: Archive, entries: [Entry]) -> Bool {
  opaque

  every community: Text {
    every use: Text {
      stance = archive.stance_of_community(community, use)
      is_latest_word(stance.latest, entries, community, use) and every term: Text {
        stance.given.has(term) == was_given(entries, community, use, term)
      }
    }
  }
}

// Entries may come in any order, since news can reach the center late. Those of one day take effect
// in the order given. Fails with the earliest entry that can't have happened, since an answer that
// skipped it might leave out a withdrawal.
pub fn History.new(take catalog: Catalog, entries: [Entry]) -> History fails BadEntry {
  claim if succeeds {
    identical(result.catalog, old catalog)
      and result.entries == entries.sorted_by(entry => entry.on)
  }

  order = List.filled_by(entries.size, index => index).sorted_by(index => entries[index].on)
  if order.first() is some(first) {
    var archive = Archive.new(catalog, entries[first].on)
    for index in order {
      archive.advance_to(entries[index].on)
      archive.apply(entries[index].event) catch refusal { fail BadEntry { index, refusal } }
    }
  }

  in_order = order.map(index => entries[index])
  proof {
    keeps_ties_by_indexes(in_order, entries, order, (a, b) => a.on < b.on)
    stable_sorts_agree(
      in_order,
      entries.sorted_by(entry => entry.on),
      entries,
      (a, b) => a.on < b.on,
    )
  }

  History { catalog, entries: in_order }
}

// Returns the state once all of the entries up to and including that day have taken effect.
pub fn History.on(self, day: Date) -> Archive {
  claim result.day == day and identical(result.catalog, @catalog)
  spec past = @entries.filter(entry => entry.on <= day)
  claim reflects(result, past)
  claim has_stances_from(result, past)

  // It's made by those entries, and by nothing else.
  spec start = Archive.new(@catalog, past.first()?.on else day)
  claim replayed(start, past) is some(last)
    and identical(result.custody, last.custody)
    and identical(result.dead, last.dead)
    and identical(result.died_without_place, last.died_without_place)
    and identical(result.loans, last.loans)
    and identical(result.stances, last.stances)

  first_day = if @entries.first() is some(first) and first.on < day { first.on } else { day }
  var archive = Archive.new(@catalog, first_day)
  for at, entry in @entries {
    invariant every done in @entries[..at] { done.on <= day }
    invariant reflects(archive, @entries[..at])
    invariant has_stances_from(archive, @entries[..at])
    invariant identical(replayed(Archive.new(@catalog, first_day), @entries[..at]), archive)

    if entry.on > day {
      proof past_is_a_prefix(@entries, at, day)
      break
    }

    archive.advance_to(entry.on)
    archive.apply(entry.event) catch _ { panic("History.new has accepted each entry") }
  }

  prove reflects(archive, past)
      and has_stances_from(archive, past)
      and identical(replayed(Archive.new(@catalog, first_day), past), archive) by {
    if every entry in @entries { entry.on <= day } {
      past_is_a_prefix(@entries, @entries.size, day)
    }
  }

  archive.advance_to(day)
  archive
}

// No change of a community's mind gets round a family. While their withdrawal of a term stands, the
// passage is closed for every use that the term was ever given for, whatever has been said since.
pub proof fn withdrawal_outlasts_any_word(
  archive: Archive,
  past: [Entry],
  name: Text,
  use: Text,
  term: Text,
) {
  require reflects(archive, past) and has_stances_from(archive, past)  // as History.on claims
  require archive.catalog.passages.get(name) is some(passage)
    and was_given(past, passage.community, use, term)
  require is_left_by(past, :withdrawal(term), name, archive.catalog.terms_for(name))
  claim not archive.is_open(name, use)

  prove archive.stance_of_passage(name, use).given.has(term)
  prove Restriction.withdrawal(term).holds_in(archive.custody[name])
  prove archive.custody[name].is_withdrawn(term)
}

// A community's word on a use opens and closes nothing but its own passages, for that use.
pub proof fn word_reaches_no_further(
  before: Archive,
  word: Event,
  name: Text,
  purpose_or_use: Text,
) {
  require word is :accept(_, _, _) | :decline(_, _)
  require before.catalog.passages.get(name) is some(passage)
    and not word.is_word_on(passage.community, purpose_or_use)
  claim if after_entry(before, Entry { on: before.day, event: word }) is some(after) {
    after.is_open(name, purpose_or_use) == before.is_open(name, purpose_or_use)
  }
}

proof fn past_is_a_prefix(entries: [Entry], size: Int, day: Date) {
  require 0 <= size <= entries.size
  require every entry in entries[..size] { entry.on <= day }
  require every entry in entries[size..] { entry.on > day }
  claim identical(entries.filter(entry => entry.on <= day), entries[..size])
}
