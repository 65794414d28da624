// The state of the whole collection on one day, and the one function that applies an event to it.
// Each kind of event has its rules in one of the parts.
part archive/passages, archive/mourning, archive/loans, archive/words

import time { Date }
import ./catalog { Catalog, ClosureTerm, Community }
import ./custody { Closure, Custody, Reading, has_passed_on, has_same_places, is_settled_on }
import ./event { Event }
import ./refusal { Refusal }
import ./restriction { Restriction }
import ./span { Span }
import ./stance { Stance, has_accepted, has_declined }

// Other programs get one only from History.on, and can't move it past a day's entries.
pub type Archive {
  pub readonly catalog: Catalog,
  pub readonly day: Date,
  internal readonly custody: Map<Text, Custody>,  // by the passage's name
  pub readonly dead: Set<Text> = Set(),
  pub readonly loans: Map<Text, Loan> = Map(),                   // by the copy's label
  internal readonly stances: Map<(Text, Text), Stance> = Map(),  // by community and use
  // For each person, the passages in which their place has changed hands on this day.
  internal readonly handed_over: Map<Text, Set<Text>> = Map(),
  // Those of the dead who had no place at any time on the day of their death.
  internal readonly died_without_place: Set<Text> = Set(),
}
  claim every name, _ in @catalog.passages { @custody.has(name) }
  claim every name, _ in @custody { @catalog.passages.has(name) }
  claim every _, loan in @loans { @catalog.recordings.has(loan.recording) }
  claim every _, loan in @loans {
    if loan.contents is :passages(names) { @catalog.are_passages_of(loan.recording, names) }
  }

  // Someone who has died is the custodian of nothing.
  claim every _, custody in @custody {
    every person in @dead { not custody.is_held_by(person) }
  }

  // A passage is closed for any purpose that its own community has no term for.
  claim every name, custody in @custody {
    every purpose: Text {
      every day: Date {
        if custody.has_consent(purpose, day) { @catalog.terms_for(name).purposes.has(purpose) }
      }
    }
  }

  // A community speaks only about a declared use, and only in its own terms.
  claim every key, stance in @stances {
    @catalog.uses.has(key.1)
      and @catalog.communities.get(key.0) is some(community)
      and stance.is_in_terms_of(community)
  }

// These people are in the catalog, and none of them has died.
spec fn Archive.are_living(self, people: [Text]) -> Bool {
  every person in people { @catalog.people.has(person) and not @dead.has(person) }
}

// Whether the event could have happened on the archive's day.
spec fn Archive.admits(self, event: Event) -> Bool {
  match event {
    :permit(name, purpose, custodian, last_day) => @custody.get(name) is some(custody)
      and custody.is_held_by(custodian)
      and @catalog.terms_for(name).purposes.has(purpose)
      and if last_day is some(last) { @day <= last }
    :withdraw(name, purpose, custodian) => @custody.get(name) is some(custody)
      and custody.is_held_by(custodian)
      and if purpose is some(named) { @catalog.terms_for(name).purposes.has(named) }
    :close(name, term, last_day) => @catalog.terms_for(name).closures.has(term)
      and if last_day is some(last) { @day <= last }
    :reopen(name, term, people) => @custody.get(name) is some(custody)
      and @catalog.terms_for(name).closures.has(term)
      and custody.may_reopen(term, people, @day)
    :death(person) => @catalog.people.has(person) and not @dead.has(person)
    :step_down(name, custodian) =>
      @custody.get(name) is some(custody) and custody.is_held_by(custodian)
    :succession(name, from, heirs) => @custody.get(name) is some(custody)
      and custody.may_pass_on(from, heirs)
      and @are_living(heirs)
    :dispute(name, people) => @custody.has(name) and not people.is_empty() and @are_living(people)
    :settle(name, people) => @custody.get(name) is some(custody)
      and (custody.is_disputed() or custody.seats.is_empty())
      and not people.is_empty()
      and @are_living(people)
    :lend(label, name, excerpt, purpose_or_use, _) => not @loans.has(label)
      and @catalog.recordings.get(name) is some(recording)
      and @catalog.knows_purpose_or_use(recording, purpose_or_use)
      and if excerpt is some(span) { span.end <= recording.seconds }
    :lend_passages(label, name, passages, purpose_or_use, _) => not @loans.has(label)
      and @catalog.recordings.get(name) is some(recording)
      and @catalog.knows_purpose_or_use(recording, purpose_or_use)
      and @catalog.are_passages_of(name, passages)
    :take_back(label) => @loans.has(label)
    :accept(name, use, terms) => @catalog.may_accept(name, use, terms)
    :decline(name, use) => @catalog.communities.has(name) and @catalog.uses.has(use)
  }
}

// Returns the collection before anything has happened.
internal fn Archive.new(take catalog: Catalog, day: Date) -> Archive {
  claim identical(result.catalog, old catalog) and result.day == day
  claim result.dead.is_empty() and result.loans.is_empty() and result.handed_over.is_empty()
  claim result.stances.is_empty() and result.died_without_place.is_empty()
  claim every name, custody in result.custody {
    custody.belongs_to(result.catalog.passages[name].first_custodians) and every purpose: Text {
      every on: Date { not custody.has_consent(purpose, on) }
    }
  }

  claim every _, custody in result.custody {
    every _, seat in custody.seats { seat.wishes.by_purpose.is_empty() }
  }

  var custody = Map<Text, Custody>()
  for name, passage in catalog.passages { custody[name] = Custody.new(passage.first_custodians) }
  Archive { catalog, day, custody }
}

internal fn Archive.advance_to(edit self, day: Date) {
  require day >= @day
  claim identical(self, Archive { ..old self, day, handed_over: @handed_over })

  // A place that has changed hands counts for the rest of that day, and no longer.
  claim if day == old @day { identical(self, old self) } else { @handed_over.is_empty() }

  if day > @day { @handed_over = Map() }
  @day = day
}

// Records something that happened on the archive's day, or fails with a Refusal.
internal fn Archive.apply(edit self, event: Event) {
  claim if fails { identical(self, old self) }
  claim identical(@catalog, old @catalog) and @day == old @day

  // No family's word is turned away, and nobody else's is taken for it.
  claim succeeds == (old self).admits(event)

  // A restriction begins with its event, and lasts until one that may end it.
  claim if succeeds {
    every name, now in @custody {
      every restriction: Restriction {
        if restriction.begins_with(event, name, @catalog.terms_for(name), @day) {
          restriction.holds_in(now)
        }
      }
    }
  }

  claim every name, was in old @custody {
    every restriction: Restriction {
      if restriction.is_lifted(was, @custody[name]) { restriction.may_end_with(event, name) }
    }
  }

  // A passage gains consent for a purpose only when one of its custodians permits that purpose.
  claim every name, was in old @custody {
    every purpose: Text {
      every day: Date {
        if @custody[name].has_consent(purpose, day) and not was.has_consent(purpose, day) {
          event is :permit(passage, permitted, custodian, _)
            and passage == name
            and permitted == purpose
            and was.is_held_by(custodian)
        }
      }
    }
  }

  claim every person in old @dead { @dead.has(person) }

  // A death, a withdrawal and a dispute each take effect at once.
  claim if succeeds and event is :death(person) { @dead.has(person) }
  claim if succeeds and event is :withdraw(passage, some(purpose), _) {
    @custody[passage].is_withdrawn(purpose)
  }

  claim if succeeds and event is :dispute(passage, _) { @custody[passage].is_disputed() }

  // A withdrawal that names no purpose covers each of the passage's, and leaves it open for none.
  claim if succeeds and event is :withdraw(passage, none, _) {
    (every purpose, _ in @catalog.terms_for(passage).purposes {
      @custody[passage].is_withdrawn(purpose)
    })
      and every purpose: Text {
        every day: Date { not @custody[passage].is_open(purpose, day) }
      }
  }

  // A succession, a settlement and a reopening follow the rules for the passage that they name.
  claim if succeeds and event is :succession(passage, from, heirs) {
    inheritance = @catalog.terms_for(passage).inheritance
    has_passed_on(@custody[passage], (old @custody)[passage], from, heirs, inheritance)
  }

  claim if succeeds and event is :settle(passage, custodians) {
    is_settled_on(@custody[passage], (old @custody)[passage], custodians)
  }

  claim if succeeds and event is :reopen(passage, _, custodians) {
    (old @custody)[passage].belongs_to(custodians) and not (old @custody)[passage].is_disputed()
  }

  claim if succeeds and event is :reopen(passage, term, _) {
    every closure in @custody[passage].closures { closure.term != term }
  }

  // A permission ends when its entry says.
  claim if succeeds and event is :permit(passage, purpose, custodian, last_day) {
    @custody[passage].wish(custodian, purpose) == :permitted(last_day)
  }

  // Only a death reaches a passage that it doesn't name.
  claim every name, was in old @custody {
    event is :death(_) or event.is_about(name) or identical(@custody[name], was)
  }

  // Nobody who has had a place today is forgotten, and nobody is counted who hasn't had one.
  claim every name, now in @custody {
    every person: Text {
      @has_had_place(person, name)
        == ((old self).has_had_place(person, name) or now.seats.has(person))
    }
  }

  // A death reaches every passage in which the person has had a place today, and no other.
  claim if succeeds and event is :death(person) {
    every name, was in old @custody {
      if (old self).has_had_place(person, name) {
        mourns(@custody[name], was, person, @catalog.terms_for(name), @day)
      } else {
        identical(@custody[name], was)
      }
    }
  }

  // A death that reaches no passage is noted, and no other is.
  claim every person: Text {
    @died_without_place.has(person)
      == ((old @died_without_place).has(person)
        or (succeeds and event == :death(person) and (old self).has_had_no_place(person)))
  }

  // A copy that's lent is on the books until it comes back.
  claim if succeeds and event is :lend(label, recording, excerpt, purpose_or_use, borrower) {
    whole = Span { start: 0, end: @catalog.recordings[recording].seconds }
    contents = Contents.excerpt(excerpt else whole)
    @loans.get(label)
      == Loan { recording, contents, purpose: purpose_or_use, borrower, lent_on: @day }
  }

  claim if succeeds and event is :lend_passages(label, recording, named, purpose_or_use, borrower) {
    @loans.get(label) is some(loan)
      and loan == Loan {
        recording,
        contents: loan.contents,
        purpose: purpose_or_use,
        borrower,
        lent_on: @day,
      }
      and loan.contents is :passages(held)
      and every name: Text { held.has(name) == named.has(name) }
  }

  claim if succeeds and event is :take_back(label) { not @loans.has(label) }
  claim every label, _ in @loans {
    (old @loans).has(label)
      or (event is :lend(lent, _, _, _, _) | :lend_passages(lent, _, _, _, _) and lent == label)
  }

  claim every label, loan in old @loans {
    @loans.get(label) == loan or (event is :take_back(returned) and returned == label)
  }

  // A community's word replaces its last one on that use, and the terms that it gave are kept.
  claim if succeeds and event is :accept(community, use, terms) {
    has_accepted(
      @stance_of_community(community, use),
      (old self).stance_of_community(community, use),
      terms,
    )
  }

  claim if succeeds and event is :decline(community, use) {
    was = (old self).stance_of_community(community, use)
    has_declined(@stance_of_community(community, use), was, @day)
  }

  // It changes nothing else, and nothing else changes it.
  claim if event is :accept(_, _, _) | :decline(_, _) {
    identical(self, Archive { ..old self, stances: @stances })
  }

  claim every community: Text {
    every use: Text {
      event.is_word_on(community, use)
        or identical(
          @stance_of_community(community, use),
          (old self).stance_of_community(community, use),
        )
    }
  }

  match event {
    :permit(passage, purpose, custodian, last_day) => {
      @check_own_purpose(passage, purpose)
      spec was = @custody[passage]
      @custody[passage].permit(custodian, purpose, @day, last_day)
      prove every other: Text {
        every day: Date {
          if @custody[passage].has_consent(other, day) and not was.has_consent(other, day) {
            Restriction.no_consent(other, day).is_lifted(was, @custody[passage])
              and other == purpose
          }
        }
      }
    }
    :withdraw(passage, purpose, custodian) => {
      purposes = @withdrawn_purposes(passage, purpose)
      @custody[passage].withdraw(custodian, purposes, @day)
    }
    :close(passage, term, last_day) => {
      usual = @closure_term(passage, term).closure(term, @day)
      @custody[passage].close(Closure { ..usual, last_day: last_day else usual.last_day })
    }
    :reopen(passage, term, custodians) => {
      @check_closure_term(passage, term)
      @custody[passage].reopen(term, custodians, @day)
    }
    :death(person) => @record_death(person)
    :step_down(passage, custodian) => {
      @catalog.check_passage(passage)
      @custody[passage].vacate(custodian)
    }
    :succession(passage, from, heirs) => {
      inheritance = @community_of(passage).inheritance
      @check_living(heirs)
      @custody[passage].pass_on(from, heirs, inheritance)
      @note_handover(passage, [from])
    }
    :dispute(passage, claimants) => {
      @catalog.check_passage(passage)
      @check_living(claimants)
      @custody[passage].dispute(claimants)
    }
    :settle(passage, custodians) => {
      @catalog.check_passage(passage)
      @check_living(custodians)
      former = @custody[passage].seats.keys()
      prove every person: Text { former.has(person) == @custody[passage].seats.has(person) }
      @custody[passage].settle(custodians)
      @note_handover(passage, former)
    }
    :lend(label, recording, excerpt, purpose_or_use, borrower) => {
      whole = @catalog.recording(recording).whole()
      contents = Contents.excerpt(excerpt else whole)
      @lend(label, Loan { recording, contents, purpose: purpose_or_use, borrower, lent_on: @day })
    }
    :lend_passages(label, recording, passages, purpose_or_use, borrower) => {
      contents = Contents.passages(@catalog.select_passages(recording, passages))
      @lend(label, Loan { recording, contents, purpose: purpose_or_use, borrower, lent_on: @day })
    }
    :take_back(label) => if @loans.swap_remove(label) is none { fail Refusal.not_out(label) }
    :accept(community, use, terms) => @accept(community, use, terms)
    :decline(community, use) => @decline(community, use)
  }
}

fn Archive.check_living(self, people: [Text]) {
  claim succeeds == @are_living(people)

  for person in people {
    @catalog.check_person(person)
    if @dead.has(person) { fail Refusal.has_died(person) }
  }
}
