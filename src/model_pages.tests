// Works out from the model what the command should print.
import time { Date }
import ./model { Clan, Model, Tape, date, day_of }
import ./model_draws { DrawnRegister }
import ./model_writing { position }

// Each of these three returns what `check` should print for the list of that name in SecondLook.
pub fn not_yet_in_effect(register: DrawnRegister, day: Date) -> List<Text> {
  var found = List<Text>()
  for index, line in register.lines {
    [first, word, ..] = line.words().list() else continue
    if Date.parse(first) is some(on) and on > day {
      found.push("line {index + 1}: {word}, dated {first}")
    }
  }

  found
}

pub fn deaths_without_place(register: DrawnRegister, day: Date) -> List<Text> {
  var found = List<Text>()
  for number, entry in register.entries {
    :death(person) = entry.event else continue
    had_place = register.model.parts.any(part => part.roll.has((person, day_of(entry.on))))
    if entry.on <= day and not had_place { found.push("line {number}: {person}, dated {entry.on}") }
  }

  found
}

pub fn ambiguous_loans(register: DrawnRegister, day: Date) -> List<Text> {
  var found = List<Text>()
  for number, entry in register.entries {
    :lend(label, tape, _, lent_for, _) | :lend_passages(label, tape, _, lent_for, _) =
      entry.event else continue
    is_back = register.entries.any((other_number, other) => {
      other.event == :take_back(label)
        and other.on <= day
        and (entry.on, number) < (other.on, other_number)
    })

    clans = [register.model.tape(tape).clan]
      + register.model.parts.filter(part => part.tape == tape).map(part => part.clan)
    meanings =
      Set.of(clans.filter(clan => clan.purposes.has(lent_for)).map(clan => clan.meanings[lent_for]))
    if entry.on <= day and not is_back and meanings.size > 1 {
      found.push("line {number}: {label}, lent for {lent_for}")
    }
  }

  found
}

// The lines that an answer about these seconds has to have, for its stretches and for whom to ask.
pub fn expected_lines(
  model: Model,
  tape: Tape,
  held: [Int],
  purpose_or_use: Str,
) -> (List<Text>, Set<Text>) {
  var stretches = List<Text>(), closed = Set<Text>(), has_gap = false
  for stretch in model.stretches(tape.name, held, purpose_or_use) {
    (span, access) = (stretch.span, stretch.access)
    stretches.push(
      "{position(span.start)}-{position(span.end)}  " + match access {
        :open => "open"
        :closed(names) => "closed: {names.join(", ")}"
        :unassigned => "closed: in no passage"
      }
    )

    if access is :closed(names) { closed.extend(names) }
    if access is :unassigned { has_gap = true }
  }

  var topics = Map<Text, List<Text>>()
  for part in model.parts.filter(part => closed.has(part.name)) {
    for contact in model.whom_to_ask(part, purpose_or_use) {
      address = match contact {
        :custodian(name) => "{name} ({name}'s house)"
        :community(name) => "{name} ({name} council)"
      }

      topics.get_or_insert(address, []).push(part.name)
    }
  }

  council = "{tape.clan.name} ({tape.clan.name} council)"
  if has_gap {
    topics.get_or_insert(council, []).push("what's in no passage")
  }

  (stretches, Set.of(topics.map((address, about) => "{address}, about {about.join(", ")}")))
}

// The lines that say what a community has said about a use.
pub fn expected_stance(model: Model, clan: Clan, use: Str) -> Text {
  sayings = model.sayings_of(clan, use)
  latest = sayings.last() else return "  {clan.name} hasn't said what {use} counts as\n"
  if latest.terms.is_empty() { return "  {clan.name} declined {use} on {date(latest.on)}\n" }

  var lines = ""
  for term in clan.purposes {
    if latest.terms.has(term) {
      lines.add("  For {clan.name}, {use} counts as {term}: {clan.meanings[term]}\n")
    } else if sayings.any(saying => saying.terms.has(term)) {
      lines.add("  For {clan.name}, {use} once counted as {term}: {clan.meanings[term]}\n")
    }
  }

  lines
}
