fn wording(refusal: Refusal) -> Text { "{refusal}" }

// The other refusals are tested where they're printed, in register.tests and command/.
test wording {
  :ends_before_it_starts      => "the last day is before the entry's own date"
  :nobody_named               => "at least one person has to be named"
  :no_term_named              => "at least one term has to be named"
  :own_place_is_vacant("Lei") => "Lei left another place in this passage, whose succession has to come first"
  :in_dispute                 => "the passage is disputed, so only a settlement can change its custodians"
  :nothing_to_settle          => "the passage has custodians, and isn't disputed on that day"
  :not_closed("tabu")         => "the passage isn't closed for tabu on that day"
  :needs_every_custodian      => "a closure is lifted only by all of the passage's custodians, with no vacancy or dispute"
  :has_died("Lei")            => "Lei has died by then"
  :already_out("c1")          => "the copy c1 is already out on that day"
}
