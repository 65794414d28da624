const song = Passage {
  recording: "tape",
  span: Span { start: 0, end: 600 },
  community: "Hill",
  first_custodians: ["Lei"],
}

fn small_catalog() -> Catalog {
  var catalog = Catalog.new()
  catalog.add_community("Hill", "the council", :carry_on)
  catalog.add_purpose("Hill", "teaching", "played in schools")
  catalog.add_closure("Hill", "tabu", ClosureTerm { meaning: "set apart" })
  catalog.add_person("Lei", "at the store")
  catalog.add_recording("tape", "Hill", 600, "Songs")
  catalog.add_passage("song", song)
  catalog
}

test "a name is added only once" {
  var catalog = small_catalog()
  expect catalog.add_community("Hill", "x", :lapse) fails :duplicate(:community, "Hill")
  expect catalog.add_purpose("Hill", "teaching", "x") fails :duplicate(:purpose, "teaching")
  expect catalog.add_closure("Hill", "tabu", ClosureTerm { meaning: "x" }) fails :duplicate(
    :closure,
    "tabu",
  )
  expect catalog.add_person("Lei", "x") fails :duplicate(:person, "Lei")
  expect catalog.add_recording("tape", "Hill", 1, "x") fails :duplicate(:recording, "tape")
  expect catalog.add_passage("song", song) fails :duplicate(:passage, "song")
}

test "a name that wasn't added is refused" {
  var catalog = small_catalog()
  expect catalog.add_purpose("Bay", "radio", "x") fails :unknown(:community, "Bay")
  expect catalog.add_recording("reel", "Bay", 1, "x") fails :unknown(:community, "Bay")
  expect catalog.add_passage("x", Passage { ..song, recording: "reel" }) fails :unknown(
    :recording,
    "reel",
  )
  expect catalog.add_passage("x", Passage { ..song, community: "Bay" }) fails :unknown(
    :community,
    "Bay",
  )
  expect catalog.add_passage("x", Passage { ..song, first_custodians: ["lei"] }) fails :unknown(
    :person,
    "lei",
  )
}

test "each of a passage's custodians has to be known" {
  var catalog = small_catalog()
  passage = Passage { ..song, first_custodians: ["Lei", "Sam"] }
  expect catalog.add_passage("x", passage) fails :unknown(:person, "Sam")
}

test "a recording isn't empty, and its passages are inside it" {
  var catalog = small_catalog()
  expect catalog.add_recording("reel", "Hill", 0, "x") fails :empty_recording
  expect catalog.add_passage("x", Passage {
    ..song,
    span: Span { start: 0, end: 601 },
  }) fails :past_the_end("tape", 600)
}

test "a community's terms can be asked about once it has a passage in the recording" {
  var catalog = small_catalog()
  catalog.add_community("Bay", "the elders", :lapse)
  catalog.add_purpose("Bay", "radio", "broadcast")
  expect catalog.check_purpose_or_use(catalog.recording("tape"), "radio") fails :unknown_term(
    "Hill",
    "radio",
  )

  catalog.add_passage("chant", Passage { ..song, community: "Bay" })
  expect catalog.check_purpose_or_use(catalog.recording("tape"), "radio") succeeds
}
