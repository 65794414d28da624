import ./dates { march }
import ./sample { open_archive }
import ./span { Span }

fn Archive.lend_excerpt(edit self, label: Str, start: Int, end: Int, purpose: Str = "teaching") {
  @apply(:lend(label, "tape", Span { start, end }, purpose, "the school"))
}

fn Archive.recalled(self) -> List<Text> { recalls(self).map(recall => recall.label) }

test "a withdrawal recalls the copies that hold even a second of the passage" {
  var archive = open_archive()
  archive.lend_excerpt("a", 0, 40)
  archive.lend_excerpt("b", 0, 41)
  archive.lend_excerpt("c", 69, 90)
  archive.lend_excerpt("d", 70, 90)
  expect archive.recalled() == []

  archive.apply(:withdraw("song", "teaching", "Tari"))
  expect archive.recalled() == ["b", "c"]

  archive.apply(:take_back("b"))
  expect archive.recalled() == ["c"]
}

test "a copy is recalled on the day after its permission's last" {
  var archive = open_archive()
  archive.apply(:permit("story", "radio", "Lei", march(10)))
  archive.lend_excerpt("a", 0, 40, "radio")
  archive.advance_to(march(10))
  expect archive.recalled() == []

  archive.advance_to(march(11))
  expect archive.recalled() == ["a"]
}

test "a copy is recalled for as long as a closure lasts" {
  var archive = open_archive()
  archive.lend_excerpt("a", 70, 90)
  archive.apply(:close("chant", "tabu", none))
  expect archive.recalled() == ["a"]

  archive.advance_to(march(4))
  expect archive.recalled() == []
}

test "a copy that should never have been lent is recalled, with the oldest loan first" {
  var archive = open_archive()
  archive.apply(:lend("whole", "tape", none, "teaching", "the school"))
  archive.advance_to(march(2))
  archive.lend_excerpt("radio", 0, 40, "radio")
  expect archive.recalled() == ["whole", "radio"]
}

test "a copy is out with one borrower at a time, and holds part of a known recording" {
  var archive = open_archive()
  archive.lend_excerpt("a", 0, 40)
  expect archive.lend_excerpt("a", 0, 10) fails :already_out("a")
  expect archive.lend_excerpt("b", 0, 101) fails :past_the_end("tape", 100)
  expect archive.lend_excerpt("b", 0, 10, "raido") fails :unknown_term("Hill", "raido")
  expect archive.apply(:take_back("b")) fails :not_out("b")

  archive.apply(:take_back("a"))
  expect archive.lend_excerpt("a", 0, 10) succeeds
}
