import ./dates { march }
import ./sample { open_archive }

fn Archive.lend_excerpt(edit self, label: Str, start: Int, end: Int, purpose: Str = "teaching") {
  @apply(:lend(label, "tape", Span { start, end }, purpose, "the school"))
}

fn Archive.lend_only(edit self, label: Str, passages: [Text], purpose: Str = "teaching") {
  @apply(:lend_passages(label, "tape", passages, purpose, "the school"))
}

fn Archive.recalled(self) -> List<Text> { recalls(self).map(recall => recall.label) }

test "a withdrawal recalls the copies that hold even a second of the passage" {
  var archive = open_archive()
  archive.lend_excerpt("a", 0, 40)
  archive.lend_excerpt("b", 0, 41)
  archive.lend_excerpt("c", 69, 90)
  archive.lend_excerpt("d", 70, 90)
  expect archive.recalled() == []

  archive.apply(:withdraw("song", "teaching", "Tari"))
  expect archive.recalled() == ["b", "c"]

  archive.apply(:take_back("b"))
  expect archive.recalled() == ["c"]
}

test "a copy is recalled on the day after its permission's last" {
  var archive = open_archive()
  archive.apply(:permit("story", "radio", "Lei", march(10)))
  archive.lend_excerpt("a", 0, 40, "radio")
  archive.advance_to(march(10))
  expect archive.recalled() == []

  archive.advance_to(march(11))
  expect archive.recalled() == ["a"]
}

test "a copy is recalled for as long as a closure lasts" {
  var archive = open_archive()
  archive.lend_excerpt("a", 70, 90)
  archive.apply(:close("chant", "tabu", none))
  expect archive.recalled() == ["a"]

  archive.advance_to(march(4))
  expect archive.recalled() == []
}

test "a copy that should never have been lent is recalled, with the oldest loan first" {
  var archive = open_archive()
  archive.apply(:lend("whole", "tape", none, "teaching", "the school"))
  archive.advance_to(march(2))
  archive.lend_excerpt("radio", 0, 40, "radio")
  expect archive.recalled() == ["whole", "radio"]
}

test "a copy is out with one borrower at a time, and holds part of a known recording" {
  var archive = open_archive()
  archive.lend_excerpt("a", 0, 40)
  expect archive.lend_excerpt("a", 0, 10) fails :already_out("a")
  expect archive.lend_excerpt("b", 0, 101) fails :past_the_end("tape", 100)
  expect archive.lend_excerpt("b", 0, 10, "raido") fails :unknown_term("Hill", "raido")
  expect archive.apply(:take_back("b")) fails :not_out("b")

  archive.apply(:take_back("a"))
  expect archive.lend_excerpt("a", 0, 10) succeeds
}

test "a copy of named passages is recalled for one of them, and not for one that's elsewhere" {
  var archive = open_archive()
  archive.lend_only("a", ["story", "song"])
  archive.lend_only("b", ["story", "chant"])
  expect archive.recalled() == []

  archive.apply(:withdraw("chant", "teaching", "Vira"))
  expect archive.recalled() == ["b"]

  archive.apply(:take_back("b"))
  expect archive.recalled() == []
}

test "leaving a closed passage's name out doesn't let its seconds be lent" {
  var archive = open_archive()
  archive.apply(:withdraw("song", "teaching", "Tari"))
  archive.lend_only("a", ["story"])
  expect archive.recalled() == ["a"]

  found = recalls(archive)[0].availability
  expect found.stretches.map(stretch => ("{stretch.span}", stretch.access))
    == [("0:00-0:40", :open), ("0:40-1:00", :closed(["song"]))]
  expect found.whom_to_ask() == [:custodian("Tari")]
}

test "a copy's passages are kept once each, in the order declared" {
  var archive = open_archive()
  archive.lend_only("a", ["chant", "story", "chant"])
  expect archive.loans["a"].contents == :passages(["story", "chant"])
}

test "a copy of named passages needs a free label, known passages and a known purpose" {
  var archive = open_archive()
  archive.lend_excerpt("a", 0, 40)
  expect archive.lend_only("a", ["song"]) fails :already_out("a")
  expect archive.lend_only("b", []) fails :no_passage_named
  expect archive.lend_only("b", ["song", "snog"]) fails :unknown(:passage, "snog")
  expect archive.lend_only("b", ["song"], "raido") fails :unknown_term("Hill", "raido")

  archive.lend_only("b", ["chant"], "radio")
  expect archive.recalled() == ["b"]
  expect archive.lend_excerpt("b", 0, 40) fails :already_out("b")
}
