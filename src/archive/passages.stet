// What Archive.apply claims about passages, and how it checks the terms in an event that names one.
// The passage's Custody then carries the event out.
part of archive

// A step-down, a dispute, a closure and a withdrawal each take effect at once.
spec fn begins_its_restrictions(now: Archive, event: Event) -> Bool {
  every name, custody in now.custody {
    every restriction: Restriction {
      if restriction.begins_with(event, name, now.catalog.terms_for(name), now.day) {
        restriction.holds_in(custody)
      }
    }
  }
}

// A restriction lasts until an event that may end it.
spec fn lifts_only_what_it_may(now: Archive, was: Archive, event: Event) -> Bool {
  every name, before in was.custody {
    every restriction: Restriction {
      if restriction.is_lifted(before, now.custody[name]) { restriction.may_end_with(event, name) }
    }
  }
}

// A passage gains consent for a purpose only when one of its custodians permits that purpose.
spec fn gains_consent_only_by_permit(now: Archive, was: Archive, event: Event) -> Bool {
  every name, before in was.custody {
    every purpose: Text {
      every day: Date {
        if now.custody[name].has_consent(purpose, day) and not before.has_consent(purpose, day) {
          event is :permit(passage, permitted, custodian, _)
            and passage == name
            and permitted == purpose
            and before.is_held_by(custodian)
        }
      }
    }
  }
}

// What an event does to the passage that it names, besides beginning a restriction.
spec fn changes_its_passage(now: Archive, was: Archive, event: Event) -> Bool {
  match event {
    :permit(name, purpose, custodian, last_day) =>
      now.custody[name].wish(custodian, purpose) == :permitted(last_day)
    :withdraw(name, none, _) => every purpose: Text {
      every day: Date { not now.custody[name].is_open(purpose, day) }
    }
    :reopen(name, term, custodians) => was.custody[name].belongs_to(custodians)
      and not was.custody[name].is_disputed()
      and every closure in now.custody[name].closures { closure.term != term }
    :succession(name, from, heirs) => {
      inheritance = now.catalog.terms_for(name).inheritance
      has_passed_on(now.custody[name], was.custody[name], from, heirs, inheritance)
    }
    :settle(name, custodians) => is_settled_on(now.custody[name], was.custody[name], custodians)
    else => true
  }
}

// Only a death reaches a passage that it doesn't name.
spec fn keeps_other_passages(now: Archive, was: Archive, event: Event) -> Bool {
  every name, before in was.custody {
    event is :death(_) or event.is_about(name) or identical(now.custody[name], before)
  }
}

fn Archive.community_of(self, passage: Str) -> read Community {
  @catalog.community(@catalog.passage(passage).community)
}

// Custodians speak only of their own community's purposes, so this refuses a use.
fn Archive.check_own_purpose(self, passage: Str, purpose: Str) {
  if not @community_of(passage).purposes.has(purpose) {
    fail Refusal.unknown_term(@catalog.passage(passage).community, purpose)
  }
}

fn Archive.withdrawn_purposes(self, passage: Str, withdrawn: Text?) -> List<Text> {
  claim if succeeds {
    every purpose: Text {
      result.has(purpose)
        == if withdrawn is some(named) {
          purpose == named
        } else {
          @catalog.terms_for(passage).purposes.has(purpose)
        }
    }
  }

  named = withdrawn else return @community_of(passage).purposes.keys()
  @check_own_purpose(passage, named)
  [named]
}

fn Archive.closure_term(self, passage: Str, term: Str) -> read ClosureTerm {
  @community_of(passage).closures.get(term)
    else fail Refusal.unknown_term(@catalog.passage(passage).community, term)
}

fn Archive.check_closure_term(self, passage: Str, term: Str) { _ = @closure_term(passage, term) }
