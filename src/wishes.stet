// What one custodian wishes for one passage: the latest word on each purpose.
import time { Date }

pub type Wish =
  | permitted(last_day: Date?)     // none if the permission has no end
  | withdrawn(by: Text, on: Date)  // `by` may be an earlier custodian

// A purpose that isn't here has no permission.
pub data Wishes { by_purpose: Map<Text, Wish> = Map() }

pub fn Wishes.allows(self, purpose: Str, day: Date) -> Bool {
  @by_purpose.get(purpose) is some(:permitted(last_day)) and lasts_through(last_day, day)
}

// Something with no last day lasts for ever.
pub fn lasts_through(last_day: Date?, day: Date) -> Bool {
  if last_day is some(last) { day <= last } else { true }
}
