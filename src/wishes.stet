// What one custodian wishes for one passage: the latest word on each purpose.
import time { Date }

pub type Wish =
  | permitted(last_day: Date?)     // none if the permission has no end
  | withdrawn(by: Text, on: Date)  // `by` may be an earlier custodian

// A purpose that isn't here has no permission.
pub data Wishes { by_purpose: Map<Text, Wish> = Map() }

pub spec fn Wishes.allows(self, purpose: Str, day: Date) -> Bool {
  @by_purpose.get(purpose) is some(:permitted(last_day))
    and if last_day is some(last) { day <= last }
}

// Something with no last day lasts for ever.
pub fn lasts_through(last_day: Date?, day: Date) -> Bool {
  claim result == not (last_day is some(last) and last < day)

  if last_day is some(last) { day <= last } else { true }
}

pub spec fn Wishes.has_withdrawn(self, purpose: Str) -> Bool {
  @by_purpose.get(purpose) is some(:withdrawn(_, _))
}

// These wishes keep all of the other's withdrawals, and allow nothing that the other doesn't.
pub spec fn Wishes.is_as_strict_as(self, other: Wishes) -> Bool {
  (every purpose: Text {
    if other.has_withdrawn(purpose) { @has_withdrawn(purpose) }
  })
    and every purpose: Text {
      every day: Date {
        if @allows(purpose, day) { other.allows(purpose, day) }
      }
    }
}

// Returns these wishes with every permission gone.
pub fn Wishes.withdrawals(self) -> Wishes {
  claim every purpose: Text {
    result.by_purpose.get(purpose) is not some(:permitted(_))
      and result.has_withdrawn(purpose) == @has_withdrawn(purpose)
  }

  var by_purpose = copy @by_purpose
  by_purpose.retain((_, wish) => wish is :withdrawn(_, _))
  Wishes { by_purpose }
}

// Joins the wishes of two places that come to one person. The stricter wish stands for each
// purpose.
pub fn Wishes.joined(self, other: Wishes) -> Wishes {
  claim every purpose: Text {
    result.has_withdrawn(purpose) == (@has_withdrawn(purpose) or other.has_withdrawn(purpose))
  }

  claim every purpose: Text {
    every day: Date {
      result.allows(purpose, day) == (@allows(purpose, day) and other.allows(purpose, day))
    }
  }

  var joined = @withdrawals()
  for purpose, theirs in other.by_purpose {
    invariant every key: Text {
      joined.by_purpose.get(key)
        == if other.by_purpose.get(key) is some(wish) and not _rest.has(key) {
          stricter(@by_purpose.get(key), wish)
        } else {
          @withdrawals().by_purpose.get(key)
        }
    }

    if stricter(@by_purpose.get(purpose), theirs) is some(wish) {
      joined.by_purpose[purpose] = wish
    }
  }

  joined
}

fn stricter(ours: Wish?, theirs: Wish) -> Wish? {
  match (ours, theirs) {
    (some(:withdrawn(_, _)), _) => ours
    (_, :withdrawn(_, _)) => theirs
    (none, _) => none
    (some(:permitted(none)), _) => theirs
    (some(:permitted(some(our_end))), :permitted(their_end)) => if lasts_through(
      their_end, our_end,
    ) {
      ours
    } else {
      theirs
    }
  }
}
