// Reads a register: the text in which staff keep the catalog and its history, one line for each
// thing. README.md describes the format.
import scan
import ./catalog { Catalog, ClosureTerm, Days, Passage }
import ./custody { Inheritance }
import ./history { History }
import ./refusal { Refusal }
import ./span { Span, parse_position }

pub type Problem =
  | refused(Refusal)
  | bad_quotes
  | unknown_keyword(Text)
  | expected(form: Text)
  | bad_value(word: Text, wanted: Text)

pub data Mistake { line: Int, problem: Problem }

Mistake is Shown {
  fn text(self) -> Text {
    reason = match @problem {
      :refused(refusal) => "{refusal}"
      :bad_quotes => "quotes go around a whole word or phrase, which can't be blank"
      :unknown_keyword(word) => "{word} isn't a kind of line"
      :expected(form) => "expected: {form}"
      :bad_value(word, wanted) => "{word} isn't {wanted}"
    }

    "line {@line}: {reason}"
  }
}

table Declaration | form: Str {
  community       | "community NAME ask CONTACT permissions carry-on|lapse"
  purpose         | "purpose COMMUNITY TERM MEANING"
  closure         | "closure COMMUNITY TERM MEANING [N days]"
  mourning        | "mourning COMMUNITY TERM MEANING [N days]"
  person          | "person NAME CONTACT"
  recording       | "recording NAME COMMUNITY LENGTH TITLE"
  passage         | "passage NAME RECORDING FROM-TO COMMUNITY [CUSTODIAN...]"
}

const spaces = ascii_set(" \t")
const word_ends = ascii_set(" \t\"")

// Fails at the first mistake, so that no answer is ever given from part of a register.
pub fn read_register(text: Str) -> History fails Mistake {
  var catalog = Catalog.new()
  for index, line in text.trim_prefix("\u{feff}").lines() {
    read_line(edit catalog, line) catch e {
      problem: Problem = match e {
        Problem(problem) => problem
        Refusal(refusal) => :refused(refusal)
      }

      fail Mistake { line: index + 1, problem }
    }
  }

  History.new(catalog, []) catch _ { panic("there are no entries") }
}

fn read_line(edit catalog: Catalog, line: Str) {
  words = split_words(line)
  first = words.first() else return
  declare(edit catalog, first, words[1..])
}

// Splits at spaces, except between double quotes, and stops at a word that begins with #. This
// isn't a shell's rule, under which the apostrophe in a name would begin a quotation.
fn split_words(line: Str) -> List<Str> {
  var scanner = scan.new(line), words = List<Str>()
  loop {
    scanner.skip_while(spaces)
    if scanner.is_at_end() or scanner.eat("#") { return words }

    is_quoted = scanner.eat("\"")
    word = if is_quoted { scanner.eat_until('"') } else { scanner.eat_until_one_of(word_ends) }
    if word.is_blank() or (is_quoted and not scanner.eat("\"")) { fail Problem.bad_quotes }
    if scanner.peek_byte() is some(next) and not spaces.has(next) { fail Problem.bad_quotes }
    words.push(word)
  }
}

fn declare(edit catalog: Catalog, keyword: Str, words: [Str]) {
  kind = Declaration.from_name(keyword) else fail Problem.unknown_keyword(keyword)
  is_mourning = kind is :mourning
  match (kind, words) {
    (:community, [name, "ask", contact, "permissions", inheritance]) =>
      catalog.add_community(name, contact, read_inheritance(inheritance))
    (:purpose, [community, term, meaning]) => catalog.add_purpose(community, term, meaning)
    (:closure | :mourning, [community, term, meaning]) =>
      catalog.add_closure(community, term, ClosureTerm { meaning, is_mourning })
    (:closure | :mourning, [community, term, meaning, days, "days" | "day"]) => {
      usual_days = read_days(days)
      catalog.add_closure(community, term, ClosureTerm { meaning, usual_days, is_mourning })
    }
    (:person, [name, contact]) => catalog.add_person(name, contact)
    (:recording, [name, community, length, title]) => {
      seconds = parse_position(length) else fail Problem.bad_value(length, "a length like 45:00")
      catalog.add_recording(name, community, seconds, title)
    }
    (:passage, [name, recording, span, community, ..]) => {
      first_custodians = names(words[4..])
      catalog.add_passage(name, Passage {
        recording,
        span: read_span(span),
        community,
        first_custodians,
      })
    }
    else => fail Problem.expected(kind.form)
  }
}

fn names(words: [Str]) -> List<Text> { words.map(word => "{word}") }

fn read_inheritance(word: Str) -> Inheritance {
  match word {
    "carry-on" => :carry_on
    "lapse" => :lapse
    else => fail Problem.bad_value(word, "carry-on or lapse")
  }
}

fn read_days(word: Str) -> Days {
  if word.to_int() is some(number) and number >= 1 { return number }
  fail Problem.bad_value(word, "a number of days, from 1 up")
}

fn read_span(word: Str) -> Span {
  Span.parse(word)
    else fail Problem.bad_value(word, "a span like 1:30-4:05 that ends after it starts")
}
