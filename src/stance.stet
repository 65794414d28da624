// What one community has said about one use: which of its own purposes the use counts as.
import time { Date }
import ./catalog { Community }

pub type Word = unsaid | accepted(terms: Set<Text>) | declined(on: Date)

pub data Stance {
  latest: Word = :unsaid,
  // Every term that the community has ever accepted the use as, in the order of its purposes. One
  // that the latest word leaves out stays here, since a withdrawal of it still counts.
  given: Set<Text> = Set(),
}

// An accepted use counts as at least one term, and every term is one of the community's purposes.
pub spec fn Stance.is_in_terms_of(self, community: Community) -> Bool {
  opaque

  (every term in @given { community.purposes.has(term) })
    and if @latest is :accepted(terms) {
      not terms.is_empty() and every term in terms { @given.has(term) }
    }
}

// The latest word accepts just these terms, and no term that was given before is forgotten.
pub spec fn has_accepted(now: Stance, was: Stance, terms: [Text]) -> Bool {
  opaque

  now.latest is :accepted(accepted) and every term: Text {
    accepted.has(term) == terms.has(term)
      and now.given.has(term) == (was.given.has(term) or terms.has(term))
  }
}

// The latest word is a decline on that day, and no term that was given before is forgotten.
pub spec fn has_declined(now: Stance, was: Stance, day: Date) -> Bool {
  identical(now, Stance { ..was, latest: :declined(day) })
}

// This and `decline` each replace the latest word.
internal fn Stance.accept(edit self, terms: [Text], community: Community) {
  proved require @is_in_terms_of(community) and not terms.is_empty()
  proved require every term in terms { community.purposes.has(term) }
  claim @is_in_terms_of(community) and has_accepted(self, old self, terms)

  accepted = Set.of(terms)
  @given = Set.of(community.purposes.keys().filter(term => accepted.has(term) or @given.has(term)))
  @latest = :accepted(accepted)
}

internal fn Stance.decline(edit self, day: Date) {
  claim has_declined(self, old self, day)

  @latest = :declined(day)
}
