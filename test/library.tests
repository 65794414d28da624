// Uses the library from outside src/, as another program would. library.sh runs this file again in
// a program that has added the library.
import time { Date }
import custodians {
  BadEntry, Catalog, Closure, ClosureTerm, Contact, Contents, Entry, History, Mistake, Obstacle,
  Passage, Span, Stance, Survey, Word, availability, read_register, recalls, surveys,
}

fn march(day: Int) -> Date { Date { year: 2026, month: 3, day } }

// The example in README.md.
fn describe(register: Str, day: Date) -> Text {
  archive = read_register(register).on(day)
  found = availability(archive, "tape-14", "skul")
  open = found.stretches.filter(stretch => stretch.access is :open).map(stretch => stretch.span)
  "open: {open}, ask: {found.whom_to_ask()}, recall: {recalls(archive).map(due => due.label)}"
}

const sample: [u8] = embed "../sample/register.txt"

test "the library answers a question about the sample register" {
  expect describe(sample.utf8_lossy(), march(1))
    == `open: [12:00-20:00], ask: [custodian("Sera Moli"), community("Highlands")], recall: ["usb-1", "cd-7"]`
}

test "a contact prints with its accents, and with no control character" {
  contact = Contact.custodian("Léa \"Ra'i\" \u{1b}[2A")
  expect "{contact}" == `custodian("Léa \"Ra'i\" \u001b[2A")`
}

fn one_song() -> Catalog {
  var catalog = Catalog.new()
  catalog.add_community("Hill", "the council", :carry_on)
  catalog.add_purpose("Hill", "radio", "broadcast")
  catalog.add_closure("Hill", "tabu", ClosureTerm { meaning: "set apart", usual_days: 2 })
  catalog.add_person("Lei", "at home")
  catalog.add_recording("tape", "Hill", 60, "Songs")
  catalog.add_passage("song", Passage {
    recording: "tape",
    span: Span { start: 0, end: 60 },
    community: "Hill",
    first_custodians: ["Lei"],
  })

  catalog
}

test "a caller can do without the text format" {
  history = History.new(one_song(), [
    Entry { on: march(1), event: :permit("song", "radio", "Lei", none) },
    Entry { on: march(1), event: :lend("cd", "tape", none, "radio", "the station") },
    Entry { on: march(2), event: :close("song", "tabu", none) },
  ])
  expect recalls(history.on(march(each(1, 4)))) == []

  archive = history.on(march(3))
  found = availability(archive, "tape", "radio")
  expect found.closed_passages.flat_map(passage => passage.obstacles)
    == [:closure(Closure { term: "tabu", first_day: march(2), last_day: march(3) })]
  expect recalls(archive).map(due => (due.loan.borrower, due.availability))
    == [("the station", found)]
}

test "a caller can declare a use, and ask about it" {
  var catalog = one_song()
  catalog.add_use("news", "played in a bulletin")
  history = History.new(catalog, [
    Entry { on: march(1), event: :lend("cd", "tape", none, "news", "the station") },
    Entry { on: march(2), event: :accept("Hill", "news", ["radio"]) },
    Entry { on: march(3), event: :permit("song", "radio", "Lei", none) },
    Entry { on: march(4), event: :decline("Hill", "news") },
  ])
  (day, reasons): (Int, List<Obstacle>) = each(
    (1, [:unsaid("Hill", "news")]),
    (2, [:for_term("radio", :no_permission("Lei"))]),
    (3, []),
    (4, [:declined("Hill", "news", march(4))]),
  )
  archive = history.on(march(day))
  found = availability(archive, "tape", "news")
  expect found.closed_passages.flat_map(passage => passage.obstacles) == reasons
  expect recalls(archive).is_empty() == reasons.is_empty()

  stance = Stance { latest: Word.declined(march(4)), given: Set.of(["radio"]) }
  expect surveys(history.on(march(4))) == [
    Survey {
      use: "news",
      meaning: "played in a bulletin",
      stances: Map.of_pairs([("Hill", stance)]),
    },
  ]
}

test "a caller can lend named passages, and get their recall" {
  var catalog = one_song()
  catalog.add_recording("reel", "Hill", 60, "More songs")
  for at, name in ["eel", "yam", "moon"] {
    span = Span { start: 20 * at, end: 20 * at + 15 }
    catalog.add_passage(name, Passage {
      recording: "reel",
      span,
      community: "Hill",
      first_custodians: ["Lei"],
    })
  }

  history = History.new(catalog, [
    Entry { on: march(1), event: :permit("eel", "radio", "Lei", none) },
    Entry { on: march(1), event: :permit("moon", "radio", "Lei", march(2)) },
    Entry { on: march(1), event: :lend_passages("cd", "reel", ["moon", "eel"], "radio", "Sam") },
  ])
  expect recalls(history.on(march(2))) == []

  [due] = recalls(history.on(march(3))) else panic("one copy should be recalled")
  expect due.loan.contents == Contents.passages(["eel", "moon"])
  expect due.availability.stretches.map(stretch => ("{stretch.span}", stretch.access))
    == [("0:00-0:15", :open), ("0:40-0:55", :closed(["moon"]))]
  expect due.availability.whom_to_ask() == [:custodian("Lei")]
}

test "a no below a later yes is refused in a register, but not in a list of entries" {
  text = sample.utf8_lossy() + "2025-03-01 withdraw canoe-song by Vira\n"
  expect read_register(text) fails Mistake { line: 41, problem: :below_later_yes(30) }

  history = History.new(one_song(), [
    Entry { on: march(2), event: :permit("song", "radio", "Lei", none) },
    Entry { on: march(1), event: :withdraw("song", none, "Lei") },
  ])
  expect availability(history.on(march(2)), "tape", "radio").closed_passages == []
}

test "a caller can tell each failure apart" {
  var catalog = one_song()
  expect catalog.add_person("Lei", "away") fails :duplicate(:person, "Lei")
  expect History.new(catalog, [Entry { on: march(1), event: :take_back("cd") }]) fails BadEntry {
    index: 0,
    refusal: :not_out("cd"),
  }

  expect availability(History.new(catalog, []).on(march(1)), "reel", "radio") fails :unknown(
    :recording,
    "reel",
  )
  expect read_register("\nsong") fails Mistake { line: 2, problem: :unknown_keyword("song") }
  expect read_register("") fails Mistake { line: 1, problem: :no_final_line_break }
}
