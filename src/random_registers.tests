// Writes the model's random histories as registers, and checks what's read and printed.
import random { Rng }
import time { Date }
import ./event { Event }
import ./history { Entry }
import ./model { Clan, Model, Tape, date, day_of, people, purposes, uses }
import ./model_draws { live, pick, random_model, step }
import ./random_histories { catalog_of }
import ./register { Mistake, read_register }
import ./report { availability_report, recall_report, uses_report }

fn position(second: Int) -> Text { "0:{second.zero_pad(2)}" }

fn through(last_day: Date?) -> Text {
  if last_day is some(last) { " through {last}" } else { "" }
}

fn declarations(model: Model) -> List<Text> {
  var lines = people.map(person => "person {person} \"{person}'s house\"")
  lines += uses.map(use => "use {use} \"any {use}\"")
  for clan in model.clans {
    permissions = if clan.carries_on { "carry-on" } else { "lapse" }
    lines.push("community {clan.name} ask \"{clan.name} council\" permissions {permissions}")
    lines += clan.purposes.map(
      purpose => "purpose {clan.name} {purpose} \"{clan.meanings[purpose]}\""
    )
    for term in clan.terms {
      keyword = if term.is_mourning { "mourning" } else { "closure" }
      length = if term.days is some(days) { days.with_noun("day", "days") } else { "" }
      lines.push("{keyword} {clan.name} {term.name} \"{clan.name} {term.name}\" {length}")
    }
  }

  for tape in model.tapes {
    lines.push("recording \"{tape.name}\" {tape.clan.name} {position(tape.seconds)} Songs")
  }

  for part in model.parts {
    span = "{position(part.start)}-{position(part.end)}"
    custodians = part.places.map(place => place.name).join(" ")
    lines.push("passage \"{part.name}\" \"{part.tape}\" {span} {part.clan.name} {custodians}")
  }

  lines
}

fn words_for(event: Event) -> Text {
  match event {
    :permit(part, purpose, person, last) => "permit \"{part}\" {purpose} by {person}{through(last)}"
    :withdraw(part, purpose, person) => "withdraw \"{part}\" {purpose else ""} by {person}"
    :close(part, term, last) => "close \"{part}\" {term}{through(last)}"
    :reopen(part, term, names) => "reopen \"{part}\" {term} by {names.join(" ")}"
    :death(person) => "death {person}"
    :step_down(part, person) => "step-down \"{part}\" by {person}"
    :succession(part, from, names) => "succession \"{part}\" from {from} to {names.join(" ")}"
    :dispute(part, names) => "dispute \"{part}\" by {names.join(" ")}"
    :settle(part, names) => "settle \"{part}\" on {names.join(" ")}"
    :lend(label, tape, excerpt, purpose_or_use, borrower) => {
      span = excerpt.map(it => "{position(it.start)}-{position(it.end)}") else ""
      "lend \"{label}\" \"{tape}\" {span} for {purpose_or_use} to \"{borrower}\""
    }
    :lend_passages(label, tape, parts, purpose_or_use, borrower) => {
      names = parts.map(part => "\"{part}\"").join(" ")
      "lend \"{label}\" \"{tape}\" only {names} for {purpose_or_use} to \"{borrower}\""
    }
    :take_back(label) => "return \"{label}\""
    :accept(clan, use, terms) => "accept {clan} {use} as {terms.join(" ")}"
    :decline(clan, use) => "decline {clan} {use}"
  }
}

fn line_for(entry: Entry) -> Text { "{entry.on} {words_for(entry.event)}" }

pub fn file_of(lines: [Text]) -> Text { lines.join("\n") + "\n" }

// Whether it's a mistake for `no` to be anywhere below `yes`.
fn must_be_above(no: Entry, yes: Entry) -> Bool {
  no.on < yes.on and match no.event {
    :withdraw(part, withdrawn, person) => yes.event is :permit(same_part, permitted, same_person, _)
      and (same_part, same_person) == (part, person)
      and (withdrawn is none or withdrawn == permitted)
    :close(part, term, _) =>
      yes.event is :reopen(same_part, same_term, _) and (same_part, same_term) == (part, term)
    :decline(clan, use) =>
      yes.event is :accept(same_clan, same_use, _) and (same_clan, same_use) == (clan, use)
    else => false
  }
}

// Given entries in order of date, puts each as near to the line that `wanted` picks as a register
// allows, and keeps the order within each day. `wanted` is told how many lines there are so far.
fn arranged(entries: [Entry], wanted: fn(Int) -> Int) -> List<Entry> {
  var placed = List<Entry>()
  for entry in entries {
    last = placed.find_last_where(other => other.on == entry.on or must_be_above(other, entry))
    placed.insert(max(wanted(placed.size), last.map(at => at + 1) else 0), entry)
  }

  placed
}

// The entries come before the declarations, with the latest day first where that's allowed.
fn register_lines(start: Model, entries: [Entry]) -> List<Text> {
  arranged(entries, _ => 0).map(line_for) + declarations(start)
}

// `entries` are by their line numbers, and `model` has lived through all of them.
pub data Drawn { lines: List<Text>, entries: Map<Int, Entry>, model: Model }

// A register of up to 25 days that are mixed up, with empty lines and comments among its entries.
pub fn shuffled_register(edit rng: Rng) -> Drawn {
  var model = random_model(edit rng), lines = declarations(model), entries = Map<Int, Entry>()
  history = live(edit model, rng.below(100), edit rng)
  for entry in arranged(history, size => rng.below(size + 1)) {
    if rng.below(4) == 0 { lines.push(pick(["", "# 2062-01-12 death Lei"], edit rng)) }
    lines.push(line_for(entry))
    entries[lines.size] = entry
  }

  Drawn { lines, entries, model }
}

// Each of these returns one of the lists that `check` should print for the day.
pub fn Drawn.waiting(self, day: Date) -> List<Text> {
  var found = List<Text>()
  for index, line in @lines {
    [first, word, ..] = line.words().list() else continue
    if Date.parse(first) is some(on) and on > day {
      found.push("line {index + 1}: {word}, dated {first}")
    }
  }

  found
}

pub fn Drawn.stray_deaths(self, day: Date) -> List<Text> {
  var found = List<Text>()
  for number, entry in @entries {
    :death(person) = entry.event else continue
    had_place = @model.parts.any(part => part.roll.has((person, day_of(entry.on))))
    if entry.on <= day and not had_place { found.push("line {number}: {person}, dated {entry.on}") }
  }

  found
}

pub fn Drawn.doubtful_copies(self, day: Date) -> List<Text> {
  var found = List<Text>()
  for number, entry in @entries {
    :lend(label, tape, _, purpose, _) | :lend_passages(label, tape, _, purpose, _) =
      entry.event else continue
    is_back = @entries.any((other_number, other) => {
      other.event == :take_back(label)
        and other.on <= day
        and (entry.on, number) < (other.on, other_number)
    })

    clans = [@model.tape(tape).clan]
      + @model.parts.filter(part => part.tape == tape).map(part => part.clan)
    meanings =
      Set.of(clans.filter(clan => clan.purposes.has(purpose)).map(clan => clan.meanings[purpose]))
    if entry.on <= day and not is_back and meanings.size > 1 {
      found.push("line {number}: {label}, lent for {purpose}")
    }
  }

  found
}

// A comparison of lists that are always empty would show nothing.
test "the random registers fill each of check's lists" {
  drawn = List.filled_by(60, seed => {
    var rng = random.new(u64(seed))
    shuffled_register(edit rng)
  })

  expect drawn.any(register => register.waiting(date(15)).size > 1)
  expect drawn.any(register => register.stray_deaths(date(25)).size > 1)
  expect drawn.any(register => register.doubtful_copies(date(15)).size > 1)
}

test "a random register reads back as its catalog and entries" (seed: u64) {
  var rng = random.new(seed), model = random_model(edit rng)
  start = model
  entries = live(edit model, 100, edit rng)
  history = read_register(file_of(register_lines(start, entries)))
  expect history.catalog == catalog_of(start)
  expect history.entries == entries
}

test "an entry that can't have happened stops the reading, at its line" (seed: u64) {
  var rng = random.new(seed), model = random_model(edit rng)
  start = model
  var lines = register_lines(start, live(edit model, rng.below(100), edit rng))
  loop {
    (event, can_happen) = step(edit model, edit rng)
    lines.push("{date(model.day)} {words_for(event)}")
    if not can_happen { break }
  }

  expect read_register(file_of(lines)) fails Mistake { line, problem: :refused(_) }
    and line == lines.size
}

// The days come in any order. Each time that a no is refused, the lines from the one that was named
// down to it are put in date order, until the register is accepted.
test "the first no that's below a later yes is refused, and nothing else is" (seed: u64) {
  var rng = random.new(seed), model = random_model(edit rng)
  start = declarations(model)
  ranks = List.filled_by(26, _ => rng.below(100))
  history = live(edit model, rng.below(100), edit rng)
  var entries = history.sorted_by(entry => ranks[day_of(entry.on)])
  loop {
    text = file_of(start + entries.map(line_for))
    (above, below) = first_pair_out_of_order(entries) else {
      expect read_register(text).entries == history
      return
    }

    expect read_register(text) fails Mistake { line, problem }
      and line == start.size + below + 1
      and "{Mistake { line, problem }}".contains(": line {start.size + above + 1} is above it")

    entries[above..below + 1].sort_by(entry => entry.on)
  }
}

fn first_pair_out_of_order(entries: [Entry]) -> (Int, Int)? {
  for below, no in entries {
    if entries[..below].find_where(yes => must_be_above(no, yes)) is some(above) {
      return (above, below)
    }
  }

  none
}

// The lines that an answer about these seconds has to have, for its stretches and for whom to ask.
fn expected_lines(
  model: Model,
  tape: Tape,
  held: [Int],
  purpose_or_use: Str,
) -> (List<Text>, Set<Text>) {
  var stretches = List<Text>(), closed = Set<Text>(), has_gap = false
  for stretch in model.stretches(tape.name, held, purpose_or_use) {
    (span, access) = (stretch.span, stretch.access)
    stretches.push(
      "{position(span.start)}-{position(span.end)}  " + match access {
        :open => "open"
        :closed(names) => "closed: {names.join(", ")}"
        :unassigned => "closed: in no passage"
      }
    )

    if access is :closed(names) { closed.extend(names) }
    if access is :unassigned { has_gap = true }
  }

  var topics = Map<Text, List<Text>>()
  for part in model.parts.filter(part => closed.has(part.name)) {
    for contact in model.whom_to_ask(part, purpose_or_use) {
      address = match contact {
        :custodian(name) => "{name} ({name}'s house)"
        :community(name) => "{name} ({name} council)"
      }

      topics.get_or_insert(address, []).push(part.name)
    }
  }

  council = "{tape.clan.name} ({tape.clan.name} council)"
  if has_gap {
    topics.get_or_insert(council, []).push("what's in no passage")
  }

  (stretches, Set.of(topics.map((address, about) => "{address}, about {about.join(", ")}")))
}

fn expect_printed(page: Str, model: Model, tape: Tape, held: [Int], purpose_or_use: Str) {
  lines = page.lines().map(line => "{line.trim().trim_prefix("Ask ")}")
  (stretches, contacts) = expected_lines(model, tape, held, purpose_or_use)
  expect lines.filter(line => line.starts_with("0:")) == stretches
  expect Set.of(lines.filter(line => line.contains(", about "))) == contacts

  // Each reason has a line, and a closure's has the meaning that the passage's community gives it.
  for part in model.parts {
    is_here = part.tape == tape.name and held.any(second => part.start <= second < part.end)
    reasons = if is_here { model.reasons(part, purpose_or_use) } else { [] }
    printed = lines.filter(line => line.starts_with("{part.name}: "))
    expect printed.size == reasons.size
    for reason in reasons {
      ending = match reason {
        :no_such_term(community, term) => "{community} has no such term as {term}"
        :unsaid(community, use) => "{community} hasn't said what {use} counts as"
        :declined(community, use, on) => "{community} declined {use} on {on}"
        :for_term(term, :no_permission(custodian)) =>
          "for {term}, {custodian} hasn't given permission"
        :closure(closure) => "({part.clan.name} {closure.term})"
        :disputed(claimants) => "disputed by {claimants.join(", ")}"
        :no_permission(custodian) => "{custodian} hasn't given permission"
        else => continue
      }

      expect printed.any(line => line.ends_with(ending))
    }
  }
}

// Each community that has a part in the tape says what it means by the purpose, and no other does.
fn expect_meanings(page: Str, model: Model, tape: Tape, purpose_or_use: Str) {
  for clan in model.clans {
    line = if uses.has(purpose_or_use) {
      expected_stance(model, clan, purpose_or_use)
    } else if clan.purposes.has(purpose_or_use) {
      "For {clan.name}, {purpose_or_use} means: {clan.meanings[purpose_or_use]}\n"
    } else {
      "{clan.name} has no such term as {purpose_or_use}\n"
    }

    has_part = model.parts.any(part => part.tape == tape.name and part.clan == clan)
    expect page.contains(line) == (has_part or tape.clan == clan)
  }
}

test "what's printed for a random register is what the model says" (seed: u64) {
  var rng = random.new(seed), model = random_model(edit rng)
  start = model
  text = file_of(register_lines(start, live(edit model, rng.below(100), edit rng)))
  archive = read_register(text).on(date(model.day))
  for tape in model.tapes {
    for name in purposes + uses {
      if not model.knows_purpose_or_use(tape, name) { continue }
      page = availability_report(archive, tape.name, name)
      expect_meanings(page, model, tape, name)
      expect_printed(page, model, tape, tape.every_second(), name)
    }
  }

  recall_page = recall_report(archive)
  sections = recall_page.split_text("\n\n").list()[1..]
  expect sections.size == model.due().size
  for at, (label, loan) in model.due() {
    expect sections[at].starts_with("Recall {label} from {loan.borrower}\n")
    tape = model.tape(loan.recording)
    expect_printed(sections[at], model, tape, model.seconds_on(loan), loan.purpose)
  }
}

fn expected_stance(model: Model, clan: Clan, use: Str) -> Text {
  sayings = model.sayings_of(clan, use)
  latest = sayings.last() else return "  {clan.name} hasn't said what {use} counts as\n"
  if latest.terms.is_empty() { return "  {clan.name} declined {use} on {date(latest.on)}\n" }

  var lines = ""
  for term in clan.purposes {
    if latest.terms.has(term) {
      lines.add("  For {clan.name}, {use} counts as {term}: {clan.meanings[term]}\n")
    } else if sayings.any(saying => saying.terms.has(term)) {
      lines.add("  For {clan.name}, {use} once counted as {term}: {clan.meanings[term]}\n")
    }
  }

  lines
}

test "the uses of a random register are printed as the model says" (seed: u64) {
  var rng = random.new(seed), model = random_model(edit rng)
  start = model
  text = file_of(register_lines(start, live(edit model, rng.below(100), edit rng)))
  var expected = "Uses on {date(model.day)}\n"
  for use in uses {
    expected.add("\n{use} means: any {use}\n")
    for clan in model.clans { expected.add(expected_stance(model, clan, use)) }
  }

  expect uses_report(read_register(text).on(date(model.day))) == expected
}
