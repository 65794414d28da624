import ./dates { march }
import ./sample { open_archive, sample_catalog }

fn outline(found: Availability) -> List<Text> {
  found.stretches.map(stretch => match stretch.access {
    :open => "{stretch.span} open"
    :closed(passages) => "{stretch.span} {passages.join("+")}"
    :unassigned => "{stretch.span} unassigned"
  })
}

test "what's in no passage is closed, and the recording's community is asked about it" {
  found = availability(open_archive(), "tape", "teaching")
  expect outline(found) == ["0:00-1:30 open", "1:30-1:40 unassigned"]
  expect found.closed_passages == [] and found.whom_to_ask() == [:community("Hill")]
}

test "a recording of the register's second community refers its gaps to that one" {
  var catalog = sample_catalog()
  catalog.add_recording("reel", "Bay", 10, "Talk")
  found = availability(Archive.new(catalog, march(1)), "reel", "teaching")
  expect outline(found) == ["0:00-0:10 unassigned"] and found.whom_to_ask() == [:community("Bay")]
}

test "a withdrawal from a song closes the part of a story that it overlaps" {
  var archive = open_archive()
  archive.apply(:withdraw("song", "teaching", "Tari"))
  found = availability(archive, "tape", "teaching")
  expect outline(found)
    == ["0:00-0:40 open", "0:40-1:10 song", "1:10-1:30 open", "1:30-1:40 unassigned"]
  expect found.closed_passages == [
    ClosedPassage {
      name: "song",
      obstacles: [:withdrawn("Tari", "Tari", march(1))],
      ask: [:custodian("Tari")],
    },
  ]
}

test "each person is named once, and a disputed passage goes to its own community" {
  var archive = open_archive()
  archive.apply(:dispute("chant", ["Sera"]))
  expect availability(archive, "tape", "radio").whom_to_ask()
    == [:custodian("Lei"), :custodian("Tari"), :community("Bay"), :community("Hill")]
}

test "an excerpt isn't affected by a passage that only meets it" {
  var archive = open_archive()
  archive.apply(:withdraw("song", none, "Tari"))
  found = excerpt_availability(archive, "tape", [Span { start: 0, end: 40 }], "teaching")
  expect outline(found) == ["0:00-0:40 open"]
    and found.closed_passages == []
    and found.whom_to_ask() == []
}

test "a closed passage between two excerpts is no part of their answer" {
  var archive = open_archive()
  archive.apply(:withdraw("song", none, "Tari"))
  excerpts = [Span { start: 0, end: 40 }, Span { start: 70, end: 90 }]
  found = excerpt_availability(archive, "tape", excerpts, "teaching")
  expect outline(found) == ["0:00-0:40 open", "1:10-1:30 open"] and found.whom_to_ask() == []
}

test "a closed passage that reaches into two excerpts is listed once" {
  var archive = open_archive()
  archive.apply(:withdraw("song", none, "Tari"))
  excerpts = [Span { start: 0, end: 41 }, Span { start: 69, end: 90 }]
  found = excerpt_availability(archive, "tape", excerpts, "teaching")
  expect outline(found) == ["0:00-0:40 open", "0:40-0:41 song", "1:09-1:10 song", "1:10-1:30 open"]
  expect found.closed_passages.map(passage => passage.name) == ["song"]
}

test "a misspelled recording or purpose is refused" {
  expect availability(open_archive(), "tap", "radio") fails :unknown(:recording, "tap")
  expect availability(open_archive(), "tape", "raido") fails :unknown_term("Hill", "raido")
}
