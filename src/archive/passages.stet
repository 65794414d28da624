// The events that name one passage. Its Custody carries them out, once their terms are checked.
part of archive

fn Archive.community_of(self, passage: Str) -> read Community {
  @catalog.community(@catalog.passage(passage).community)
}

// Custodians speak only of their own community's purposes, so this refuses a use.
fn Archive.check_own_purpose(self, passage: Str, purpose: Str) {
  if not @community_of(passage).purposes.has(purpose) {
    fail Refusal.unknown_term(@catalog.passage(passage).community, purpose)
  }
}

fn Archive.withdrawn_purposes(self, passage: Str, withdrawn: Text?) -> List<Text> {
  claim if succeeds {
    every purpose: Text {
      result.has(purpose)
        == if withdrawn is some(named) {
          purpose == named
        } else {
          @catalog.terms_for(passage).purposes.has(purpose)
        }
    }
  }

  named = withdrawn else return @community_of(passage).purposes.keys()
  @check_own_purpose(passage, named)
  [named]
}

fn Archive.closure_term(self, passage: Str, term: Str) -> read ClosureTerm {
  @community_of(passage).closures.get(term)
    else fail Refusal.unknown_term(@catalog.passage(passage).community, term)
}

fn Archive.check_closure_term(self, passage: Str, term: Str) { _ = @closure_term(passage, term) }
