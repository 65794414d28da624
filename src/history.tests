import ./dates { march }
import ./sample { sample_catalog }

fn permit(day: Int) -> Entry {
  Entry { on: march(day), event: :permit("story", "radio", "Lei", none) }
}

fn withdraw(day: Int) -> Entry {
  Entry { on: march(day), event: :withdraw("story", "radio", "Lei") }
}

// The days from 1 to 6 March on which the story may be broadcast.
fn open_days(entries: [Entry]) -> List<Int> {
  history = History.new(sample_catalog(), entries)
  [1, 2, 3, 4, 5, 6].filter(day => {
    history.on(march(day)).custody["story"].obstacles(:own_term("radio"), march(day)).is_empty()
  })
}

test "an entry takes effect on its date, wherever it is in the list" {
  expect open_days([]) == []
  expect open_days([permit(2), withdraw(5)]) == [2, 3, 4]
  expect open_days([withdraw(5), permit(2)]) == [2, 3, 4]
  expect open_days([permit(31), withdraw(1)]) == []
}

test "of two entries on one day, the one that's listed later stands" {
  expect open_days([permit(5), withdraw(5)]) == []
  expect open_days([withdraw(5), permit(5)]) == [5, 6]
}

test "late news of a death shows up a permission that can't have been given" {
  death = Entry { on: march(3), event: :death("Lei") }
  expect History.new(sample_catalog(), [permit(1), permit(4), death]) fails BadEntry {
    index: 1,
    refusal: :not_a_custodian("Lei"),
  }
}
