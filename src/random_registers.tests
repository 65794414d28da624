// Reads the model's random histories as registers, and checks what's read and printed.
import random
import ./history { Entry }
import ./model { Model, Tape, date, day_of, purposes, uses }
import ./model_draws { live, random_model, shuffled_register, step }
import ./model_pages {
  ambiguous_loans, deaths_without_place, expected_lines, expected_stance, not_yet_in_effect,
}
import ./model_writing {
  catalog_of, declarations, file_of, line_for, must_be_above, register_lines, words_for,
}
import ./register { Mistake, read_register }
import ./report { availability_report, recall_report, uses_report }

// A comparison of lists that are always empty would show nothing.
test "the random registers fill each of check's lists" {
  drawn = List.filled_by(60, seed => {
    var rng = random.new(u64(seed))
    shuffled_register(edit rng)
  })

  expect drawn.any(register => not_yet_in_effect(register, date(15)).size > 1)
  expect drawn.any(register => deaths_without_place(register, date(25)).size > 1)
  expect drawn.any(register => ambiguous_loans(register, date(15)).size > 1)
}

test "a random register reads back as its catalog and entries" (seed: u64) {
  var rng = random.new(seed), model = random_model(edit rng)
  start = model
  entries = live(edit model, 100, edit rng)
  history = read_register(file_of(register_lines(start, entries)))
  expect history.catalog == catalog_of(start)
  expect history.entries == entries
}

test "an entry that can't have happened stops the reading, at its line" (seed: u64) {
  var rng = random.new(seed), model = random_model(edit rng)
  start = model
  var lines = register_lines(start, live(edit model, rng.below(100), edit rng))
  loop {
    (event, can_happen) = step(edit model, edit rng)
    lines.push("{date(model.day)} {words_for(event)}")
    if not can_happen { break }
  }

  expect read_register(file_of(lines)) fails Mistake { line, problem: :refused(_) }
    and line == lines.size
}

// The days come in any order. Each time that a no is refused, the lines from the one that was named
// down to it are put in date order, until the register is accepted.
test "the first no that's below a later yes is refused, and nothing else is" (seed: u64) {
  var rng = random.new(seed), model = random_model(edit rng)
  start = declarations(model)
  ranks = List.filled_by(26, _ => rng.below(100))
  history = live(edit model, rng.below(100), edit rng)
  var entries = history.sorted_by(entry => ranks[day_of(entry.on)])
  loop {
    text = file_of(start + entries.map(line_for))
    (above, below) = first_pair_out_of_order(entries) else {
      expect read_register(text).entries == history
      return
    }

    expect read_register(text) fails Mistake { line, problem }
      and line == start.size + below + 1
      and "{Mistake { line, problem }}".contains(": line {start.size + above + 1} is above it")

    entries[above..below + 1].sort_by(entry => entry.on)
  }
}

fn first_pair_out_of_order(entries: [Entry]) -> (Int, Int)? {
  for below, no in entries {
    if entries[..below].find_where(yes => must_be_above(no, yes)) is some(above) {
      return (above, below)
    }
  }

  none
}

fn expect_printed(page: Str, model: Model, tape: Tape, held: [Int], purpose_or_use: Str) {
  lines = page.lines().map(line => "{line.trim().trim_prefix("Ask ")}")
  (stretches, contacts) = expected_lines(model, tape, held, purpose_or_use)
  expect lines.filter(line => line.starts_with("0:")) == stretches
  expect Set.of(lines.filter(line => line.contains(", about "))) == contacts

  // Each reason has a line, and a closure's has the meaning that the passage's community gives it.
  for part in model.parts {
    is_here = part.tape == tape.name and held.any(second => part.start <= second < part.end)
    reasons = if is_here { model.reasons(part, purpose_or_use) } else { [] }
    printed = lines.filter(line => line.starts_with("{part.name}: "))
    expect printed.size == reasons.size
    for reason in reasons {
      ending = match reason {
        :no_such_term(community, term) => "{community} has no such term as {term}"
        :unsaid(community, use) => "{community} hasn't said what {use} counts as"
        :declined(community, use, on) => "{community} declined {use} on {on}"
        :for_term(term, :no_permission(custodian)) =>
          "for {term}, {custodian} hasn't given permission"
        :closure(closure) => "({part.clan.name} {closure.term})"
        :disputed(claimants) => "disputed by {claimants.join(", ")}"
        :no_permission(custodian) => "{custodian} hasn't given permission"
        else => continue
      }

      expect printed.any(line => line.ends_with(ending))
    }
  }
}

// Each community that has a part in the tape says what it means by the purpose, and no other does.
fn expect_meanings(page: Str, model: Model, tape: Tape, purpose_or_use: Str) {
  for clan in model.clans {
    line = if uses.has(purpose_or_use) {
      expected_stance(model, clan, purpose_or_use)
    } else if clan.purposes.has(purpose_or_use) {
      "For {clan.name}, {purpose_or_use} means: {clan.meanings[purpose_or_use]}\n"
    } else {
      "{clan.name} has no such term as {purpose_or_use}\n"
    }

    has_part = model.parts.any(part => part.tape == tape.name and part.clan == clan)
    expect page.contains(line) == (has_part or tape.clan == clan)
  }
}

test "what's printed for a random register is what the model says" (seed: u64) {
  var rng = random.new(seed), model = random_model(edit rng)
  start = model
  text = file_of(register_lines(start, live(edit model, rng.below(100), edit rng)))
  archive = read_register(text).on(date(model.day))
  for tape in model.tapes {
    for name in purposes + uses {
      if not model.knows_purpose_or_use(tape, name) { continue }
      page = availability_report(archive, tape.name, name)
      expect_meanings(page, model, tape, name)
      expect_printed(page, model, tape, tape.every_second(), name)
    }
  }

  recall_page = recall_report(archive)
  sections = recall_page.split_text("\n\n").list()[1..]
  expect sections.size == model.due().size
  for at, (label, loan) in model.due() {
    expect sections[at].starts_with("Recall {label} from {loan.borrower}\n")
    tape = model.tape(loan.recording)
    expect_printed(sections[at], model, tape, model.seconds_on(loan), loan.purpose)
  }
}

test "the uses of a random register are printed as the model says" (seed: u64) {
  var rng = random.new(seed), model = random_model(edit rng)
  start = model
  text = file_of(register_lines(start, live(edit model, rng.below(100), edit rng)))
  var expected = "Uses on {date(model.day)}\n"
  for use in uses {
    expected.add("\n{use} means: any {use}\n")
    for clan in model.clans { expected.add(expected_stance(model, clan, use)) }
  }

  expect uses_report(read_register(text).on(date(model.day))) == expected
}
