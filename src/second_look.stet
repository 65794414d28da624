// The lines of a register that aren't mistakes, but are worth a second look. `check` lists them.
import time { Date }
import ./archive { Archive }
import ./register { EntryLine, Register }

// Each list is in the order of the file.
pub data SecondLook {
  not_yet_in_effect: List<EntryLine>,
  deaths_without_place: List<DeathLine>,
  ambiguous_loans: List<LoanLine>,
}

// The line at which a death was entered.
pub data DeathLine { number: Int, person: Text, on: Date }

// The line at which a copy was lent.
pub data LoanLine { number: Int, label: Text, purpose: Text }

pub fn second_look(register: Register, day: Date) -> SecondLook {
  archive = register.history.on(day)
  SecondLook {
    not_yet_in_effect: register.entry_lines.filter(line => line.entry.on > day),
    deaths_without_place: deaths_without_place(register.entry_lines, archive),
    ambiguous_loans: ambiguous_loans(register.entry_lines, archive),
  }
}

// Returns the deaths so far that reached no passage.
fn deaths_without_place(lines: [EntryLine], archive: Archive) -> List<DeathLine> {
  lines.filter_map(line => {
    :death(person) = line.entry.event else return none
    if not archive.died_without_place.has(person) { return none }
    DeathLine { number: line.number, person, on: line.entry.on }
  })
}

// Returns the copies that are out for a purpose on whose meaning their recording's communities
// differ.
fn ambiguous_loans(lines: [EntryLine], archive: Archive) -> List<LoanLine> {
  // A label can be used again, even on the same day, and then its last line of that day counts.
  var numbers = Map<Text, Int>()
  for line in lines {
    if line.entry.event is :lend(label, _, _, _, _) | :lend_passages(label, _, _, _, _)
        and archive.loans.get(label)?.lent_on == line.entry.on {
      numbers[label] = line.number
    }
  }

  catalog = archive.catalog
  archive.loans
    .filter_map((label, loan) => {
      if not catalog.is_ambiguous(catalog.recordings[loan.recording], loan.purpose) { return none }
      LoanLine { number: numbers[label], label, purpose: loan.purpose }
    })
    .sorted_by(line => line.number)
}
