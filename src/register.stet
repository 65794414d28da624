// Reads a register: the text in which staff keep the catalog and its history, one line for each
// thing. README.md describes the format.
import scan
import time { Date }
import ./catalog { Catalog, ClosureTerm, Days, Passage }
import ./clash { first_clash }
import ./custody { Inheritance }
import ./event { Event }
import ./history { Entry, History }
import ./refusal { Refusal }
import ./restriction { Restriction }
import ./span { Span, parse_position }

pub type Problem =
  | refused(Refusal)
  | bad_quotes
  | unusual_line_break
  | unknown_keyword(Text)
  | expected(form: Text)
  | bad_value(word: Text, wanted: Text)
  | below_later_yes(line: Int)
  | no_final_line_break

pub data Mistake { line: Int, problem: Problem }

Mistake is Shown {
  fn text(self) -> Text {
    reason = match @problem {
      :refused(refusal) => "{refusal}"
      :bad_quotes => "quotes go around a whole word or phrase, which can't be blank"
      :unusual_line_break => "it has an unusual line break in it, which could hide an entry"
      :unknown_keyword(word) => "{word} isn't a kind of line"
      :expected(form) => "expected: {form}"
      :bad_value(word, wanted) => "{word} isn't {wanted}"
      :below_later_yes(line) => "line {line} is above it but dated later, and could undo it. "
        + "Correct a date, remove what's no longer meant, or put the two in date order"
      :no_final_line_break => "the file may be cut short. "
        + "If it's whole, end it with a line break, by pressing Enter after this line"
    }

    "line {@line}: {reason}"
  }
}

pub type Register {
  pub readonly history: History,
  pub readonly entry_lines: List<EntryLine>,  // in the order of the file
}
  claim @history.entries == @entry_lines.map(line => line.entry).sorted_by(entry => entry.on)

  // No family's no is undone by a yes from higher in the file.
  claim every below in 0..@entry_lines.size {
    every above in 0..below {
      not could_undo(@entry_lines[above].entry, @entry_lines[below].entry, @history.catalog)
    }
  }

// An entry, where it is in the file, and the word after its date.
pub data EntryLine { number: Int, keyword: Text, entry: Entry }

// `yes` is dated later, and may lift the custodian's own withdrawal, the closure or the decline
// that `no` began. This is the harm, in the words of Archive.apply's claims. `clashes` in
// clash.stet is the rule that staff are given, which only compares the names in two lines. The two
// are kept apart so that Register's claim proves that the rule prevents the harm.
spec fn could_undo(yes: Entry, no: Entry, catalog: Catalog) -> Bool {
  no.on < yes.on and match yes.event {
    :permit(name, _, _, _) | :reopen(name, _, _) => any restriction: Restriction {
      restriction is :own_withdrawal(_, _) | :closure(_)
        and restriction.begins_with(no.event, name, catalog.terms_for(name), no.on)
        and restriction.may_end_with(yes.event, name)
    }
    :accept(community, use, _) => no.event is :decline(_, _) and no.event.is_word_on(community, use)
    else => false
  }
}

table Declaration | form: Str {
  community       | "community NAME ask CONTACT permissions carry-on|lapse"
  purpose         | "purpose COMMUNITY TERM MEANING"
  closure         | "closure COMMUNITY TERM MEANING [N days]"
  mourning        | "mourning COMMUNITY TERM MEANING [N days]"
  use             | "use NAME MEANING"
  person          | "person NAME CONTACT"
  recording       | "recording NAME COMMUNITY LENGTH TITLE"
  passage         | "passage NAME RECORDING FROM-TO COMMUNITY [CUSTODIAN...]"
}

table Happening | keyword: Str | form: Str {
  permit        | "permit"     | "PASSAGE PURPOSE by CUSTODIAN [through DATE]"
  withdraw      | "withdraw"   | "PASSAGE [PURPOSE] by CUSTODIAN"
  close         | "close"      | "PASSAGE TERM [through DATE]"
  reopen        | "reopen"     | "PASSAGE TERM by CUSTODIAN..."
  death         | "death"      | "PERSON"
  step_down     | "step-down"  | "PASSAGE by CUSTODIAN"
  succession    | "succession" | "PASSAGE from CUSTODIAN to PERSON..."
  dispute       | "dispute"    | "PASSAGE by PERSON..."
  settle        | "settle"     | "PASSAGE on PERSON..."
  lend          | "lend"       | "COPY RECORDING [FROM-TO | only PASSAGE...] for PURPOSE to BORROWER"
  take_back     | "return"     | "COPY"
  accept        | "accept"     | "COMMUNITY USE as TERM..."
  decline       | "decline"    | "COMMUNITY USE"
}

const spaces = ascii_set(" \t")
const word_ends = ascii_set(" \t\"")

// An editor may start a new line at any of these, though a register's lines end only at LF or CR
// LF.
const other_line_breaks: List<Text> = ["\r", "\u{b}", "\u{c}", "\u{85}", "\u{2028}", "\u{2029}"]

pub fn read_register(text: Str) -> History fails Mistake { Register.read(text).history }

// Fails at the first mistake, so that no answer is ever given from part of a register.
pub fn Register.read(text: Str) -> Register fails Mistake {
  claim if succeeds { text.size > 0 and text[text.size - 1] == '\n' }

  var catalog = Catalog.new(), entry_lines = List<EntryLine>()
  for index, line in text.trim_prefix("\u{feff}").lines() {
    found = read_line(edit catalog, line) catch e {
      problem: Problem = match e {
        Problem(problem) => problem
        Refusal(refusal) => :refused(refusal)
      }

      fail Mistake { line: index + 1, problem }
    }

    if found is some((entry, keyword)) {
      entry_lines.push(EntryLine { number: index + 1, keyword, entry })
    }
  }

  entries = entry_lines.map(line => line.entry)
  history = History.new(catalog, entries) catch bad {
    fail Mistake { line: entry_lines[bad.index].number, problem: :refused(bad.refusal) }
  }

  if first_clash(entries) is some(clash) {
    problem = Problem.below_later_yes(entry_lines[clash.yes].number)
    fail Mistake { line: entry_lines[clash.no].number, problem }
  }

  // What's left of a line that was cut may read well, as a permit does without its `through`.
  if not text.ends_with("\n") {
    fail Mistake { line: text.count("\n") + 1, problem: :no_final_line_break }
  }

  Register { history, entry_lines }
}

// Adds a declaration to the catalog, or returns a dated line's entry and the word after its date.
fn read_line(edit catalog: Catalog, line: Str) -> (Entry, Str)? {
  if other_line_breaks.any(mark => line.contains(mark)) { fail Problem.unusual_line_break }
  words = split_words(line)
  first = try words.first()
  if not first[0].is_digit() {
    declare(edit catalog, first, words[1..])
    return none
  }

  on = read_date(first)
  keyword = words.get(1) else fail Problem.expected("what happened, after the date")
  (Entry { on, event: read_event(keyword, words[2..]) }, keyword)
}

// Splits at spaces, except between double quotes, and stops at a word that begins with #. This
// isn't a shell's rule, under which the apostrophe in a name would begin a quotation.
fn split_words(line: Str) -> List<Str> {
  var scanner = scan.new(line), words = List<Str>()
  loop {
    scanner.skip_while(spaces)
    if scanner.is_at_end() or scanner.eat("#") { return words }

    is_quoted = scanner.eat("\"")
    word = if is_quoted { scanner.eat_until('"') } else { scanner.eat_until_one_of(word_ends) }
    if word.is_blank() or (is_quoted and not scanner.eat("\"")) { fail Problem.bad_quotes }
    if scanner.peek_byte() is some(next) and not spaces.has(next) { fail Problem.bad_quotes }
    words.push(word)
  }
}

fn declare(edit catalog: Catalog, keyword: Str, words: [Str]) {
  claim if succeeds and keyword == "passage" {
    lists_from(catalog.passages[words[0]].first_custodians, words, 4)
  }

  kind = Declaration.from_name(keyword) else fail Problem.unknown_keyword(keyword)
  is_mourning = kind is :mourning
  match (kind, words) {
    (:community, [name, "ask", contact, "permissions", inheritance]) =>
      catalog.add_community(name, contact, read_inheritance(inheritance))
    (:purpose, [community, term, meaning]) => catalog.add_purpose(community, term, meaning)
    (:closure | :mourning, [community, term, meaning]) =>
      catalog.add_closure(community, term, ClosureTerm { meaning, is_mourning })
    (:closure | :mourning, [community, term, meaning, days, "days" | "day"]) => {
      usual_days = read_days(days)
      catalog.add_closure(community, term, ClosureTerm { meaning, usual_days, is_mourning })
    }
    (:use, [name, meaning]) => catalog.add_use(name, meaning)
    (:person, [name, contact]) => catalog.add_person(name, contact)
    (:recording, [name, community, length, title]) => {
      seconds = parse_position(length) else fail Problem.bad_value(length, "a length like 45:00")
      catalog.add_recording(name, community, seconds, title)
    }
    (:passage, [name, recording, span, community, ..]) => {
      first_custodians = names(words[4..])
      catalog.add_passage(name, Passage {
        recording,
        span: read_span(span),
        community,
        first_custodians,
      })
    }
    else => fail Problem.expected(kind.form)
  }
}

fn read_event(keyword: Str, words: [Str]) -> Event {
  // A list of people or terms is read to the end of its line, and one of passages up to `for`.
  claim if succeeds {
    match result {
      :dispute(_, people) | :settle(_, people) => lists_from(people, words, 2)
      :reopen(_, _, people) => lists_from(people, words, 3)
      :succession(_, _, people) => lists_from(people, words, 4)
      :accept(_, _, terms) => lists_from(terms, words, 3)
      :lend_passages(_, _, passages, _, _) => lists_from(passages, words[..words.size - 4], 3)
      else => true
    }
  }

  kind = Happening.all.first_where(kind => kind.keyword == keyword)
    else fail Problem.unknown_keyword(keyword)
  match (kind, words) {
    (:permit, [passage, purpose, "by", custodian]) => :permit(passage, purpose, custodian, none)
    (:permit, [passage, purpose, "by", custodian, "through", last_day]) =>
      :permit(passage, purpose, custodian, read_date(last_day))
    (:withdraw, [passage, "by", custodian]) => :withdraw(passage, none, custodian)
    (:withdraw, [passage, purpose, "by", custodian]) => :withdraw(passage, purpose, custodian)
    (:close, [passage, term]) => :close(passage, term, none)
    (:close, [passage, term, "through", last_day]) => :close(passage, term, read_date(last_day))
    (:reopen, [passage, term, "by", _, ..]) => :reopen(passage, term, names(words[3..]))
    (:death, [person]) => :death(person)
    (:step_down, [passage, "by", custodian]) => :step_down(passage, custodian)
    (:succession, [passage, "from", custodian, "to", _, ..]) =>
      :succession(passage, custodian, names(words[4..]))
    (:dispute, [passage, "by", _, ..]) => :dispute(passage, names(words[2..]))
    (:settle, [passage, "on", _, ..]) => :settle(passage, names(words[2..]))
    (:lend, [label, recording, "for", purpose, "to", borrower]) =>
      :lend(label, recording, none, purpose, borrower)
    (:lend, [label, recording, "only", .., "for", purpose, "to", borrower]) =>
      :lend_passages(label, recording, names(words[3..words.size - 4]), purpose, borrower)
    (:lend, [label, recording, excerpt, "for", purpose, "to", borrower]) =>
      :lend(label, recording, read_span(excerpt), purpose, borrower)
    (:take_back, [label]) => :take_back(label)
    (:accept, [community, use, "as", _, ..]) => :accept(community, use, names(words[3..]))
    (:decline, [community, use]) => :decline(community, use)
    else => fail Problem.expected("DATE {kind.keyword} {kind.form}")
  }
}

// The list is the words from `first` on, with none left out.
spec fn lists_from(list: [Text], words: [Str], first: Int) -> Bool {
  first >= 0
    and first + list.size == words.size
    and every i, name in list { name == words[first + i] }
}

fn names(words: [Str]) -> List<Text> { words.map(word => "{word}") }

fn read_inheritance(word: Str) -> Inheritance {
  match word {
    "carry-on" => :carry_on
    "lapse" => :lapse
    else => fail Problem.bad_value(word, "carry-on or lapse")
  }
}

fn read_days(word: Str) -> Days {
  if word.to_int() is some(number) and number >= 1 { return number }
  fail Problem.bad_value(word, "a number of days, from 1 up")
}

fn read_date(word: Str) -> Date {
  Date.parse(word) else fail Problem.bad_value(word, "a date like 2026-03-01")
}

fn read_span(word: Str) -> Span {
  Span.parse(word)
    else fail Problem.bad_value(word, "a span like 1:30-4:05 that ends after it starts")
}
