// A catalog and its dated entries, from which the state on any day can be worked out.
import time { Date }
import ./archive { Archive, Event }
import ./catalog { Catalog }
import ./refusal { Refusal }

pub data Entry { on: Date, event: Event }

// `index` is the entry's position in the list that was given.
pub data BadEntry { index: Size, refusal: Refusal }

pub type History {
  pub readonly catalog: Catalog,
  pub readonly entries: List<Entry>,  // in the order in which they took effect
}

// Entries may come in any order, since news can reach the center late. Those of one day take effect
// in the order given. Fails with the earliest entry that can't have happened, since an answer that
// skipped it might leave out a withdrawal.
pub fn History.new(take catalog: Catalog, entries: [Entry]) -> History fails BadEntry {
  order = List.filled_by(entries.size, index => index).sorted_by(index => entries[index].on)
  if order.first() is some(first) {
    var archive = Archive.new(catalog, entries[first].on)
    for index in order {
      archive.advance_to(entries[index].on)
      archive.apply(entries[index].event) catch refusal { fail BadEntry { index, refusal } }
    }
  }

  History { catalog, entries: order.map(index => entries[index]) }
}

// Returns the state once all of the entries up to and including that day have taken effect.
pub fn History.on(self, day: Date) -> Archive {
  claim result.day == day

  first_day = if @entries.first() is some(first) and first.on < day { first.on } else { day }
  var archive = Archive.new(@catalog, first_day)
  for entry in @entries {
    if entry.on > day { break }
    archive.advance_to(entry.on)
    archive.apply(entry.event) catch _ { panic("History.new has accepted each entry") }
  }

  archive.advance_to(day)
  archive
}
