// The state of the whole collection on one day, and the one function that applies an event to it.
// Each kind of event has its rules in one of the parts.
part archive/passages, archive/mourning, archive/loans, archive/words

import time { Date }
import ./catalog { Catalog, ClosureTerm, Community }
import ./custody { Closure, Custody, Reading, has_passed_on, has_same_places, is_settled_on }
import ./event { Event }
import ./refusal { Refusal }
import ./restriction { Restriction }
import ./span { Span }
import ./stance { Stance, has_accepted, has_declined }

// Other programs get one only from History.on, and can't move it past a day's entries.
pub type Archive {
  pub readonly catalog: Catalog,
  pub readonly day: Date,
  internal readonly custody: Map<Text, Custody>,  // by the passage's name
  pub readonly dead: Set<Text> = Set(),
  pub readonly loans: Map<Text, Loan> = Map(),                   // by the copy's label
  internal readonly stances: Map<(Text, Text), Stance> = Map(),  // by community and use
  // For each person, the passages in which their place has changed hands on this day.
  internal readonly handed_over: Map<Text, Set<Text>> = Map(),
  // Those of the dead who had no place at any time on the day of their death.
  internal readonly died_without_place: Set<Text> = Set(),
}
  claim every name, _ in @catalog.passages { @custody.has(name) }
  claim every name, _ in @custody { @catalog.passages.has(name) }
  claim every _, loan in @loans { @catalog.recordings.has(loan.recording) }
  claim every _, loan in @loans {
    if loan.contents is :passages(names) { @catalog.are_passages_of(loan.recording, names) }
  }

  // Someone who has died is the custodian of nothing.
  claim every _, custody in @custody {
    every person in @dead { not custody.is_held_by(person) }
  }

  // A passage is closed for any purpose that its own community has no term for.
  claim every name, custody in @custody {
    every purpose: Text {
      every day: Date {
        if custody.has_consent(purpose, day) { @catalog.terms_for(name).purposes.has(purpose) }
      }
    }
  }

  // A community speaks only about a declared use, and only in its own terms.
  claim every key, stance in @stances {
    @catalog.uses.has(key.1)
      and @catalog.communities.get(key.0) is some(community)
      and stance.is_in_terms_of(community)
  }

// These people are in the catalog, and none of them has died.
spec fn Archive.are_living(self, people: [Text]) -> Bool {
  every person in people { @catalog.people.has(person) and not @dead.has(person) }
}

// Whether the event could have happened on the archive's day.
spec fn Archive.admits(self, event: Event) -> Bool {
  match event {
    :permit(name, purpose, custodian, last_day) => @custody.get(name) is some(custody)
      and custody.is_held_by(custodian)
      and @catalog.terms_for(name).purposes.has(purpose)
      and if last_day is some(last) { @day <= last }
    :withdraw(name, purpose, custodian) => @custody.get(name) is some(custody)
      and custody.is_held_by(custodian)
      and if purpose is some(named) { @catalog.terms_for(name).purposes.has(named) }
    :close(name, term, last_day) => @catalog.terms_for(name).closures.has(term)
      and if last_day is some(last) { @day <= last }
    :reopen(name, term, people) => @custody.get(name) is some(custody)
      and @catalog.terms_for(name).closures.has(term)
      and custody.may_reopen(term, people, @day)
    :death(person) => @catalog.people.has(person) and not @dead.has(person)
    :step_down(name, custodian) =>
      @custody.get(name) is some(custody) and custody.is_held_by(custodian)
    :succession(name, from, heirs) => @custody.get(name) is some(custody)
      and custody.may_pass_on(from, heirs)
      and @are_living(heirs)
    :dispute(name, people) => @custody.has(name) and not people.is_empty() and @are_living(people)
    :settle(name, people) => @custody.get(name) is some(custody)
      and (custody.is_disputed() or custody.seats.is_empty())
      and not people.is_empty()
      and @are_living(people)
    :lend(label, name, excerpt, purpose_or_use, _) => not @loans.has(label)
      and @catalog.recordings.get(name) is some(recording)
      and @catalog.knows_purpose_or_use(recording, purpose_or_use)
      and if excerpt is some(span) { span.end <= recording.seconds }
    :lend_passages(label, name, passages, purpose_or_use, _) => not @loans.has(label)
      and @catalog.recordings.get(name) is some(recording)
      and @catalog.knows_purpose_or_use(recording, purpose_or_use)
      and @catalog.are_passages_of(name, passages)
    :take_back(label) => @loans.has(label)
    :accept(name, use, terms) => @catalog.may_accept(name, use, terms)
    :decline(name, use) => @catalog.communities.has(name) and @catalog.uses.has(use)
  }
}

// Returns the collection before anything has happened.
internal fn Archive.new(take catalog: Catalog, day: Date) -> Archive {
  claim identical(result.catalog, old catalog) and result.day == day
  claim result.dead.is_empty() and result.loans.is_empty() and result.handed_over.is_empty()
  claim result.stances.is_empty() and result.died_without_place.is_empty()
  claim every name, custody in result.custody {
    custody.belongs_to(result.catalog.passages[name].first_custodians) and every purpose: Text {
      every on: Date { not custody.has_consent(purpose, on) }
    }
  }

  claim every _, custody in result.custody {
    every _, seat in custody.seats { seat.wishes.by_purpose.is_empty() }
  }

  var custody = Map<Text, Custody>()
  for name, passage in catalog.passages { custody[name] = Custody.new(passage.first_custodians) }
  Archive { catalog, day, custody }
}

internal fn Archive.advance_to(edit self, day: Date) {
  require day >= @day
  claim identical(self, Archive { ..old self, day, handed_over: @handed_over })

  // A place that has changed hands counts for the rest of that day, and no longer.
  claim if day == old @day { identical(self, old self) } else { @handed_over.is_empty() }

  if day > @day { @handed_over = Map() }
  @day = day
}

// Records something that happened on the archive's day, or fails with a Refusal. The rules that
// its claims name are spelled out in the parts.
internal fn Archive.apply(edit self, event: Event) {
  claim if fails { identical(self, old self) }
  claim identical(@catalog, old @catalog) and @day == old @day

  // No family's word is turned away, and nobody else's is taken for it.
  claim succeeds == (old self).admits(event)

  // Passages
  claim if succeeds { begins_its_restrictions(self, event) } by { cases event }
  claim lifts_only_what_it_may(self, old self, event)
  claim gains_consent_only_by_permit(self, old self, event)
  claim if succeeds { changes_its_passage(self, old self, event) }
  claim keeps_other_passages(self, old self, event)

  // Deaths
  claim remembers_places(self, old self)
  claim if succeeds and event is :death(person) { mourns_everywhere(self, old self, person) }
  claim if succeeds { lists_the_dead(self, old self, event) }

  // Loans
  claim if succeeds { records_its_loan(self, event) }
  claim keeps_other_loans(self, old self, event)

  // Communities' words
  claim if succeeds { records_its_word(self, old self, event) }
  claim keeps_words_apart(self, old self, event)

  match event {
    :permit(passage, purpose, custodian, last_day) => {
      @check_own_purpose(passage, purpose)
      spec was = @custody[passage]
      @custody[passage].permit(custodian, purpose, @day, last_day)
      prove every other: Text {
        every day: Date {
          if @custody[passage].has_consent(other, day) and not was.has_consent(other, day) {
            Restriction.no_consent(other, day).is_lifted(was, @custody[passage])
              and other == purpose
          }
        }
      }
    }
    :withdraw(passage, purpose, custodian) => {
      purposes = @withdrawn_purposes(passage, purpose)
      @custody[passage].withdraw(custodian, purposes, @day)
    }
    :close(passage, term, last_day) => {
      usual = @closure_term(passage, term).closure(term, @day)
      @custody[passage].close(Closure { ..usual, last_day: last_day else usual.last_day })
    }
    :reopen(passage, term, custodians) => {
      @check_closure_term(passage, term)
      @custody[passage].reopen(term, custodians, @day)
    }
    :death(person) => @record_death(person)
    :step_down(passage, custodian) => {
      @catalog.check_passage(passage)
      @custody[passage].vacate(custodian)
    }
    :succession(passage, from, heirs) => {
      inheritance = @community_of(passage).inheritance
      @check_living(heirs)
      @custody[passage].pass_on(from, heirs, inheritance)
      @note_handover(passage, [from])
    }
    :dispute(passage, claimants) => {
      @catalog.check_passage(passage)
      @check_living(claimants)
      @custody[passage].dispute(claimants)
    }
    :settle(passage, custodians) => {
      @catalog.check_passage(passage)
      @check_living(custodians)
      former = @custody[passage].seats.keys()
      prove every person: Text { former.has(person) == @custody[passage].seats.has(person) }
      @custody[passage].settle(custodians)
      @note_handover(passage, former)
    }
    :lend(label, recording, excerpt, purpose_or_use, borrower) => {
      whole = @catalog.recording(recording).whole()
      contents = Contents.excerpt(excerpt else whole)
      @lend(label, Loan { recording, contents, purpose: purpose_or_use, borrower, lent_on: @day })
    }
    :lend_passages(label, recording, passages, purpose_or_use, borrower) => {
      contents = Contents.passages(@catalog.select_passages(recording, passages))
      @lend(label, Loan { recording, contents, purpose: purpose_or_use, borrower, lent_on: @day })
    }
    :take_back(label) => if @loans.swap_remove(label) is none { fail Refusal.not_out(label) }
    :accept(community, use, terms) => @accept(community, use, terms)
    :decline(community, use) => @decline(community, use)
  }
}

fn Archive.check_living(self, people: [Text]) {
  claim succeeds == @are_living(people)

  for person in people {
    @catalog.check_person(person)
    if @dead.has(person) { fail Refusal.has_died(person) }
  }
}
