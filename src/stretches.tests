fn ruling(passage: Str, start: Int, end: Int, is_open: Bool) -> Ruling {
  Ruling { passage, span: Span { start, end }, is_open }
}

fn stretch(start: Int, end: Int, take access: Access) -> Stretch {
  Stretch { span: Span { start, end }, access }
}

const whole = Span { start: 0, end: 100 }

test "a recording with no passages is one closed stretch" {
  expect divide(whole, []) == [stretch(0, 100, :unassigned)]
}

test "an overlap is closed if either passage is" {
  rulings = [ruling("story", 10, 90, true), ruling("song", 40, 60, false)]
  expect divide(whole, rulings) == [
    stretch(0, 10, :unassigned),
    stretch(10, 40, :open),
    stretch(40, 60, :closed(["song"])),
    stretch(60, 90, :open),
    stretch(90, 100, :unassigned),
  ]
}

test "open passages that meet or overlap make one stretch, in whatever order they come" {
  rulings = [ruling("c", 60, 100, true), ruling("a", 0, 30, true), ruling("b", 30, 70, true)]
  expect divide(whole, rulings) == [stretch(0, 100, :open)]
}

test "a closed stretch names each passage that closes it" {
  rulings = [ruling("a", 0, 60, false), ruling("b", 50, 100, false)]
  expect divide(whole, rulings) == [
    stretch(0, 50, :closed(["a"])),
    stretch(50, 60, :closed(["a", "b"])),
    stretch(60, 100, :closed(["b"])),
  ]
}

test "an excerpt is cut to its own ends" {
  rulings = [ruling("a", 0, 50, true), ruling("b", 50, 100, false)]
  expect divide(Span { start: 45, end: 51 }, rulings)
    == [stretch(45, 50, :open), stretch(50, 51, :closed(["b"]))]
}
