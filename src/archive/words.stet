// What communities have said about uses, and what a use then comes to for a passage.
part of archive

// What the community has said about the use.
internal spec fn Archive.stance_of_community(self, community: Str, use: Str) -> Stance {
  @stances.get((community, use)) else Stance {}
}

// What the passage's own community has said about the use.
internal spec fn Archive.stance_of_passage(self, name: Str, use: Str) -> Stance {
  passage = @catalog.passages.get(name) else return Stance {}
  @stance_of_community(passage.community, use)
}

const unsaid = Stance {}

// The code calls this, and claims compare its answers with `stance_of_community`.
internal fn Archive.look_up_stance(self, community: Str, use: Str) -> read Stance {
  @stances.get((community, use)) else unsaid
}

// A community's word replaces its last one on that use, and the terms that it gave are kept.
spec fn records_its_word(now: Archive, was: Archive, event: Event) -> Bool {
  match event {
    :accept(name, use, terms) =>
      has_accepted(now.stance_of_community(name, use), was.stance_of_community(name, use), terms)
    :decline(name, use) =>
      has_declined(now.stance_of_community(name, use), was.stance_of_community(name, use), now.day)
    else => true
  }
}

// A community's word changes nothing but its stance on that use, and nothing else changes that.
spec fn keeps_words_apart(now: Archive, was: Archive, event: Event) -> Bool {
  (if event is :accept(_, _, _) | :decline(_, _) {
    identical(now, Archive { ..was, stances: now.stances })
  })
    and every name: Text {
      every use: Text {
        event.is_word_on(name, use)
          or identical(now.stance_of_community(name, use), was.stance_of_community(name, use))
      }
    }
}

// Every stance is as it was, except perhaps this community's on this use.
spec fn keeps_other_stances(now: Archive, was: Archive, name: Str, use: Str) -> Bool {
  every community: Text {
    every other: Text {
      (community == name and other == use)
        or identical(
          now.stance_of_community(community, other),
          was.stance_of_community(community, other),
        )
    }
  }
}

fn Archive.accept(edit self, name: Str, use: Str, terms: [Text]) {
  claim if fails { identical(self, old self) }
  claim succeeds == @catalog.may_accept(name, use, terms)
  claim keeps_other_stances(self, old self, name, use)
  claim if succeeds {
    has_accepted(@stance_of_community(name, use), (old self).stance_of_community(name, use), terms)
  }

  community = @catalog.community(name)
  @catalog.check_use(use)
  if terms.is_empty() { fail Refusal.no_term_named }
  for term in terms {
    if not community.purposes.has(term) { fail Refusal.unknown_term(name, term) }
  }

  @stances.get_or_insert((name, use), Stance {}).accept(terms, community)
}

fn Archive.decline(edit self, name: Str, use: Str) {
  claim if fails { identical(self, old self) }
  claim succeeds == (@catalog.communities.has(name) and @catalog.uses.has(use))
  claim keeps_other_stances(self, old self, name, use)
  claim if succeeds {
    has_declined(@stance_of_community(name, use), (old self).stance_of_community(name, use), @day)
  }

  @catalog.check_community(name)
  @catalog.check_use(use)
  @stances.get_or_insert((name, use), Stance {}).decline(@day)
}

// A passage is open for a use if its own community accepts that use, it's open for every term
// accepted, and no withdrawal stands on a term that was left out.
internal spec fn Archive.is_open(self, name: Str, purpose_or_use: Str) -> Bool {
  opaque

  custody = @custody.get(name) else return false
  if not @catalog.uses.has(purpose_or_use) { return custody.is_open(purpose_or_use, @day) }
  stance = @stance_of_passage(name, purpose_or_use)
  stance.latest is :accepted(terms)
    and (every term in terms { custody.is_open(term, @day) })
    and every term in stance.given { terms.has(term) or not custody.is_withdrawn(term) }
}

// Returns what a purpose or a use comes to for a passage that's in the catalog.
internal fn Archive.reading(self, passage: Str, purpose_or_use: Str) -> Reading {
  require @catalog.passages.has(passage)
  claim result.is_complete()
  claim @custody[passage].is_open_as(result, @day) == @is_open(passage, purpose_or_use)

  community = @catalog.passages[passage].community
  if @catalog.communities[community].purposes.has(purpose_or_use) {
    return :own_term(purpose_or_use)
  }

  if not @catalog.uses.has(purpose_or_use) {
    return :no_term(:no_such_term(community, purpose_or_use))
  }

  stance = @look_up_stance(community, purpose_or_use)
  match stance.latest {
    :unsaid => :no_term(:unsaid(community, purpose_or_use))
    :declined(on) => :no_term(:declined(community, purpose_or_use, on))
    :accepted(terms) => :accepted(terms, stance.given)
  }
}
