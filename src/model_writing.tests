// Writes the model's catalog and events as the library takes them: as a Catalog, or as a register.
import time { Date }
import ./catalog { Catalog, ClosureTerm, Passage }
import ./event { Event }
import ./history { Entry }
import ./model { Model, people, uses }
import ./span { Span }

pub fn catalog_of(model: Model) -> Catalog {
  var catalog = Catalog.new()
  for clan in model.clans {
    catalog.add_community(
      clan.name,
      "{clan.name} council",
      if clan.carries_on { :carry_on } else { :lapse },
    )
    for purpose in clan.purposes {
      catalog.add_purpose(clan.name, purpose, clan.meanings[purpose])
    }

    for term in clan.terms {
      meaning = "{clan.name} {term.name}"
      catalog.add_closure(clan.name, term.name, ClosureTerm {
        meaning,
        usual_days: term.days,
        is_mourning: term.is_mourning,
      })
    }
  }

  for use in uses { catalog.add_use(use, "any {use}") }
  for person in people { catalog.add_person(person, "{person}'s house") }
  for tape in model.tapes {
    catalog.add_recording(tape.name, tape.clan.name, tape.seconds, "Songs")
  }

  for part in model.parts {
    catalog.add_passage(part.name, Passage {
      recording: part.tape,
      span: Span { start: part.start, end: part.end },
      community: part.clan.name,
      first_custodians: part.places.map(place => place.name),
    })
  }

  catalog
}

pub fn position(second: Int) -> Text { "0:{second.zero_pad(2)}" }

fn through(last_day: Date?) -> Text {
  if last_day is some(last) { " through {last}" } else { "" }
}

pub fn declarations(model: Model) -> List<Text> {
  var lines = people.map(person => "person {person} \"{person}'s house\"")
  lines += uses.map(use => "use {use} \"any {use}\"")
  for clan in model.clans {
    permissions = if clan.carries_on { "carry-on" } else { "lapse" }
    lines.push("community {clan.name} ask \"{clan.name} council\" permissions {permissions}")
    lines += clan.purposes.map(
      purpose => "purpose {clan.name} {purpose} \"{clan.meanings[purpose]}\""
    )
    for term in clan.terms {
      keyword = if term.is_mourning { "mourning" } else { "closure" }
      length = if term.days is some(days) { days.with_noun("day", "days") } else { "" }
      lines.push("{keyword} {clan.name} {term.name} \"{clan.name} {term.name}\" {length}")
    }
  }

  for tape in model.tapes {
    lines.push("recording \"{tape.name}\" {tape.clan.name} {position(tape.seconds)} Songs")
  }

  for part in model.parts {
    span = "{position(part.start)}-{position(part.end)}"
    custodians = part.places.map(place => place.name).join(" ")
    lines.push("passage \"{part.name}\" \"{part.tape}\" {span} {part.clan.name} {custodians}")
  }

  lines
}

pub fn words_for(event: Event) -> Text {
  match event {
    :permit(part, purpose, person, last) => "permit \"{part}\" {purpose} by {person}{through(last)}"
    :withdraw(part, purpose, person) => "withdraw \"{part}\" {purpose else ""} by {person}"
    :close(part, term, last) => "close \"{part}\" {term}{through(last)}"
    :reopen(part, term, names) => "reopen \"{part}\" {term} by {names.join(" ")}"
    :death(person) => "death {person}"
    :step_down(part, person) => "step-down \"{part}\" by {person}"
    :succession(part, from, names) => "succession \"{part}\" from {from} to {names.join(" ")}"
    :dispute(part, names) => "dispute \"{part}\" by {names.join(" ")}"
    :settle(part, names) => "settle \"{part}\" on {names.join(" ")}"
    :lend(label, tape, excerpt, purpose_or_use, borrower) => {
      span = excerpt.map(it => "{position(it.start)}-{position(it.end)}") else ""
      "lend \"{label}\" \"{tape}\" {span} for {purpose_or_use} to \"{borrower}\""
    }
    :lend_passages(label, tape, parts, purpose_or_use, borrower) => {
      names = parts.map(part => "\"{part}\"").join(" ")
      "lend \"{label}\" \"{tape}\" only {names} for {purpose_or_use} to \"{borrower}\""
    }
    :take_back(label) => "return \"{label}\""
    :accept(clan, use, terms) => "accept {clan} {use} as {terms.join(" ")}"
    :decline(clan, use) => "decline {clan} {use}"
  }
}

pub fn line_for(entry: Entry) -> Text { "{entry.on} {words_for(entry.event)}" }

pub fn file_of(lines: [Text]) -> Text { lines.join("\n") + "\n" }

// Whether it's a mistake for `no` to be anywhere below `yes`.
pub fn must_be_above(no: Entry, yes: Entry) -> Bool {
  no.on < yes.on and match no.event {
    :withdraw(part, withdrawn, person) => yes.event is :permit(same_part, permitted, same_person, _)
      and (same_part, same_person) == (part, person)
      and (withdrawn is none or withdrawn == permitted)
    :close(part, term, _) =>
      yes.event is :reopen(same_part, same_term, _) and (same_part, same_term) == (part, term)
    :decline(clan, use) =>
      yes.event is :accept(same_clan, same_use, _) and (same_clan, same_use) == (clan, use)
    else => false
  }
}

// Given entries in order of date, puts each as near to the line that `wanted` picks as a register
// allows, and keeps the order within each day. `wanted` is told how many lines there are so far.
pub fn arranged(entries: [Entry], wanted: fn(Int) -> Int) -> List<Entry> {
  var placed = List<Entry>()
  for entry in entries {
    last = placed.find_last_where(other => other.on == entry.on or must_be_above(other, entry))
    placed.insert(max(wanted(placed.size), last.map(at => at + 1) else 0), entry)
  }

  placed
}

// The entries come before the declarations, with the latest day first where that's allowed.
pub fn register_lines(start: Model, entries: [Entry]) -> List<Text> {
  arranged(entries, _ => 0).map(line_for) + declarations(start)
}
