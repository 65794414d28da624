// What one community has said about one use: which of its own purposes the use counts as.
import time { Date }
import ./catalog { Community }

pub type Word = unsaid | accepted(terms: Set<Text>) | declined(on: Date)

pub data Stance {
  latest: Word = :unsaid,
  // Every term that the community has ever accepted the use as, in the order of its purposes. One
  // that the latest word leaves out stays here, since a withdrawal of it still counts.
  given: Set<Text> = Set(),
}

// Replaces the latest word. Each of the terms is one of the community's purposes.
internal fn Stance.accept(edit self, terms: [Text], community: Community) {
  accepted = Set.of(terms)
  @given = Set.of(community.purposes.keys().filter(term => accepted.has(term) or @given.has(term)))
  @latest = :accepted(accepted)
}
