import ./dates { march }

// A passage whose custodians have all permitted teaching.
fn open_for_teaching(custodians: [Text]) -> Custody {
  var custody = Custody.new(custodians)
  for custodian in custodians { custody.permit(custodian, "teaching", march(1), none) }
  custody
}

test "a passage with no custodian is closed" {
  expect Custody.new([]).obstacles("teaching", march(1)) == [:no_custodian]
}

test "every custodian has to permit the purpose" {
  var custody = Custody.new(["Lei", "Tari"])
  custody.permit("Lei", "teaching", march(1), none)
  expect custody.obstacles("teaching", march(1)) == [:no_permission("Tari")]

  custody.permit("Tari", "teaching", march(1), none)
  expect custody.obstacles("teaching", march(1)) == []
  expect custody.obstacles("radio", march(1)) == [:no_permission("Lei"), :no_permission("Tari")]
}

test "a permission includes its last day" {
  var custody = Custody.new(["Lei"])
  custody.permit("Lei", "teaching", march(1), march(10))
  expect custody.obstacles("teaching", march(10)) == []
  expect custody.obstacles("teaching", march(11)) == [:expired("Lei", march(10))]
  expect custody.permit("Lei", "teaching", march(12), march(11)) fails :ends_before_it_starts
}

test "only the custodian who withdrew can permit again" {
  var custody = open_for_teaching(["Lei", "Tari"])
  custody.withdraw("Lei", ["teaching"], march(2))
  custody.permit("Tari", "teaching", march(3), none)
  expect custody.obstacles("teaching", march(3)) == [:withdrawn("Lei", "Lei", march(2))]

  custody.permit("Lei", "teaching", march(4), none)
  expect custody.obstacles("teaching", march(4)) == []
}

test "a stranger can't permit or withdraw" {
  var custody = open_for_teaching(["Lei"])
  expect custody.permit("Sam", "radio", march(2), none) fails :not_a_custodian("Sam")
  expect custody.withdraw("Sam", ["teaching"], march(2)) fails :not_a_custodian("Sam")
}
