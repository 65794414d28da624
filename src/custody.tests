import ./dates { march }

const teaching = Reading.own_term("teaching")
const radio = Reading.own_term("radio")
const study = Reading.own_term("study")

// A passage whose custodians have all permitted teaching.
fn open_for_teaching(custodians: [Text]) -> Custody {
  var custody = Custody.new(custodians)
  for custodian in custodians { custody.permit(custodian, "teaching", march(1), none) }
  custody
}

test "a passage with no custodian is closed" {
  expect Custody.new([]).obstacles(teaching, march(1)) == [:no_custodian]
}

test "every custodian has to permit the purpose" {
  var custody = Custody.new(["Lei", "Tari"])
  custody.permit("Lei", "teaching", march(1), none)
  expect custody.obstacles(teaching, march(1)) == [:no_permission("Tari")]

  custody.permit("Tari", "teaching", march(1), none)
  expect custody.obstacles(teaching, march(1)) == []
  expect custody.obstacles(radio, march(1)) == [:no_permission("Lei"), :no_permission("Tari")]
}

test "a permission includes its last day" {
  var custody = Custody.new(["Lei"])
  custody.permit("Lei", "teaching", march(1), march(10))
  expect custody.obstacles(teaching, march(10)) == []
  expect custody.obstacles(teaching, march(11)) == [:expired("Lei", march(10))]
  expect custody.permit("Lei", "teaching", march(12), march(11)) fails :ends_before_it_starts
}

test "only the custodian who withdrew can permit again" {
  var custody = open_for_teaching(["Lei", "Tari"])
  custody.withdraw("Lei", ["teaching"], march(2))
  custody.permit("Tari", "teaching", march(3), none)
  expect custody.obstacles(teaching, march(3)) == [:withdrawn("Lei", "Lei", march(2))]

  custody.permit("Lei", "teaching", march(4), none)
  expect custody.obstacles(teaching, march(4)) == []
}

test "a stranger can't permit or withdraw" {
  var custody = open_for_teaching(["Lei"])
  expect custody.permit("Sam", "radio", march(2), none) fails :not_a_custodian("Sam")
  expect custody.withdraw("Sam", ["teaching"], march(2)) fails :not_a_custodian("Sam")
}

test "one vacant place closes the passage until it's filled" {
  var custody = open_for_teaching(["Lei", "Tari"])
  custody.vacate("Lei")
  expect custody.obstacles(teaching, march(2)) == [:vacant("Lei")]
  expect custody.permit("Lei", "radio", march(2), none) fails :not_a_custodian("Lei")

  custody.pass_on("Lei", ["Sera"], :carry_on)
  expect custody.obstacles(teaching, march(2)) == []
}

test "a successor is asked again where permissions lapse" {
  var custody = open_for_teaching(["Lei"])
  custody.pass_on("Lei", ["Sera"], :lapse)
  expect custody.obstacles(teaching, march(2)) == [:no_permission("Sera")]
}

test "a withdrawal is handed down until a successor changes it" (inheritance: Inheritance) {
  var custody = open_for_teaching(["Lei"])
  custody.withdraw("Lei", ["teaching"], march(2))
  custody.pass_on("Lei", ["Sera"], inheritance)
  custody.pass_on("Sera", ["Tari", "Vira"], inheritance)
  custody.permit("Tari", "teaching", march(3), none)
  expect custody.obstacles(teaching, march(3)) == [:withdrawn("Vira", "Lei", march(2))]

  custody.permit("Vira", "teaching", march(3), none)
  expect custody.obstacles(teaching, march(3)) == []
}

test "a custodian who inherits a second place takes the stricter wish of the two" {
  var custody = open_for_teaching(["Lei", "Tari"])
  custody.withdraw("Lei", ["teaching"], march(2))
  custody.permit("Lei", "study", march(2), march(5))
  custody.permit("Tari", "study", march(2), march(9))
  custody.permit("Tari", "radio", march(2), none)
  custody.pass_on("Lei", ["Tari"], :carry_on)
  expect custody.obstacles(teaching, march(3)) == [:withdrawn("Tari", "Lei", march(2))]
  expect custody.obstacles(study, march(5)) == []
  expect custody.obstacles(study, march(6)) == [:expired("Tari", march(5))]
  expect custody.obstacles(radio, march(3)) == [:no_permission("Tari")]
}

test "a custodian who shares a place keeps their own permissions" {
  var custody = open_for_teaching(["Lei"])
  custody.pass_on("Lei", ["Lei", "Sera"], :lapse)
  expect custody.obstacles(teaching, march(2)) == [:no_permission("Sera")]
}

test "a succession needs a place and an heir, and fills only that place" {
  var custody = open_for_teaching(["Lei", "Tari"])
  custody.vacate("Tari")
  expect custody.pass_on("Sam", ["Sera"], :lapse) fails :not_a_custodian("Sam")
  expect custody.pass_on("Lei", [], :lapse) fails :nobody_named
  expect custody.pass_on("Lei", ["Tari"], :lapse) fails :own_place_is_vacant("Tari")
}

test "a dispute closes the passage, and a settlement for its custodians reopens it" {
  var custody = open_for_teaching(["Lei"])
  custody.dispute(["Sam"])
  custody.dispute(["Vira", "Sam"])
  custody.permit("Lei", "teaching", march(2), none)
  expect custody.obstacles(teaching, march(2)) == [:disputed(["Sam", "Vira"])]
  expect custody.pass_on("Lei", ["Sam"], :carry_on) fails :in_dispute

  custody.settle(["Lei"])
  expect custody.obstacles(teaching, march(2)) == []
}

test "whoever wins a dispute inherits the withdrawals, and none of the permissions" {
  var custody = open_for_teaching(["Lei", "Tari"])
  custody.withdraw("Tari", ["radio"], march(2))
  custody.dispute(["Sam"])
  custody.settle(["Sam"])
  expect custody.obstacles(teaching, march(3)) == [:no_permission("Sam")]
  expect custody.obstacles(radio, march(3)) == [:withdrawn("Sam", "Tari", march(2))]
  expect custody.permit("Lei", "teaching", march(3), none) fails :not_a_custodian("Lei")
}

test "a settlement on several people binds each of them by every withdrawal" {
  var custody = open_for_teaching(["Lei", "Tari"])
  custody.withdraw("Lei", ["film"], march(2))
  custody.withdraw("Tari", ["radio"], march(3))
  custody.dispute(["Sam"])
  custody.settle(["Sam", "Tari", "Vira"])
  custody.permit("Sam", "radio", march(4), none)
  expect custody.obstacles(radio, march(4))
    == [:withdrawn("Tari", "Tari", march(3)), :withdrawn("Vira", "Tari", march(3))]
  expect custody.wish(each("Sam", "Tari", "Vira"), "film") == :withdrawn("Lei", march(2))
}

test "a settlement names a passage's first custodians, but can't unseat undisputed ones" {
  var custody = Custody.new([])
  expect custody.settle([]) fails :nobody_named
  expect custody.dispute([]) fails :nobody_named

  custody.settle(["Lei"])
  expect custody.obstacles(teaching, march(1)) == [:no_permission("Lei")]
  expect custody.settle(["Sam"]) fails :nothing_to_settle
}

const mourning = Closure { term: "mourning", first_day: march(5), last_day: march(9) }

test "a closure holds from its first day through its last, whatever is permitted meanwhile" {
  var custody = open_for_teaching(["Lei"])
  custody.close(mourning)
  custody.permit("Lei", "teaching", march(6), none)
  expect custody.obstacles(teaching, march(each(5, 9))) == [:closure(mourning)]
  expect custody.obstacles(teaching, march(each(4, 10))) == []
  expect custody.close(Closure { ..mourning, last_day: march(4) }) fails :ends_before_it_starts
}

test "a successor inherits a closure, and may lift it" {
  var custody = open_for_teaching(["Lei"])
  custody.vacate("Lei")
  custody.close(mourning)
  expect custody.obstacles(teaching, march(6)) == [:vacant("Lei"), :closure(mourning)]
  expect custody.reopen("mourning", ["Lei"], march(6)) fails :needs_every_custodian

  custody.pass_on("Lei", ["Sera"], :carry_on)
  expect custody.obstacles(teaching, march(6)) == [:closure(mourning)]

  custody.reopen("mourning", ["Sera"], march(7))
  expect custody.obstacles(teaching, march(7)) == []
}

test "reopening takes every custodian and no dispute, and lifts only the closure that's named" {
  repair = Closure { term: "repair", first_day: march(5), last_day: none }
  var custody = open_for_teaching(["Lei", "Tari"])
  custody.close(mourning)
  custody.close(repair)
  expect custody.reopen("repair", ["Lei"], march(6)) fails :needs_every_custodian
  expect custody.reopen("mourning", ["Lei", "Tari"], march(10)) fails :not_closed("mourning")

  custody.reopen("repair", ["Tari", "Lei"], march(6))
  expect custody.obstacles(teaching, march(6)) == [:closure(mourning)]

  custody.dispute(["Sam"])
  expect custody.reopen("mourning", ["Lei", "Tari"], march(7)) fails :needs_every_custodian
}

test "those to ask are the custodians who haven't agreed, or all of them during a closure" {
  var custody = open_for_teaching(["Lei", "Tari"])
  custody.withdraw("Tari", ["teaching"], march(2))
  custody.close(mourning)
  expect custody.referral(teaching, march(4)) == :custodians(["Tari"])
  expect custody.referral(teaching, march(5)) == :custodians(["Lei", "Tari"])
}

test "the community is asked while the custodianship is unknown, vacant or disputed" {
  var vacant = open_for_teaching(["Lei", "Tari"]), disputed = open_for_teaching(["Lei"])
  vacant.vacate("Lei")
  disputed.dispute(["Sam"])
  for custody in [Custody.new([]), vacant, disputed] {
    expect custody.referral(teaching, march(2)) == :community
  }
}

test "a purpose that the community lacks is the first reason, and only the community is asked" {
  lacking = Obstacle.no_such_term("Bay", "radio")
  var custody = open_for_teaching(["Lei", "Tari"])
  custody.close(mourning)
  expect custody.obstacles(:no_term(lacking), march(4)) == [lacking]
  expect custody.referral(:no_term(lacking), march(each(4, 5))) == :community

  custody.vacate("Lei")
  custody.dispute(["Sam"])
  expect custody.obstacles(:no_term(lacking), march(5))
    == [lacking, :vacant("Lei"), :disputed(["Sam"]), :closure(mourning)]
}
