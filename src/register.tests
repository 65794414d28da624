import ./command/registers { sample_register }
import ./dates { march }
import ./sample { sample_catalog }

const declarations = """
  community Hill ask "the council" permissions carry-on
  purpose Hill teaching "played in schools"
  purpose Hill radio broadcast  # A single word needs no quotes.
  closure Hill tabu "set apart"
  mourning Hill sori mourning 5 days

  community Bay ask "the elders" permissions lapse
  purpose Bay teaching "taught to our children"
  closure Bay tabu rested 3 days
  use lesson "played to a class"
  use feast "played at a feast"
  person Lei "at home"
  person Tari "at home"
  person Vira "at home"
  person Sera "at home"
  # Spaces and tabs may line things up.
  recording tape Hill 1:40 "Songs and stories"
  passage story\ttape 0:00-1:00 Hill Lei
  passage song  tape 0:40-1:10 Hill Lei Tari
  passage chant tape 1:10-1:30 Bay  Vira
  """

// Returns what's said about a register that has these lines after the declarations.
fn complaint(lines: Str) -> Text {
  _ = read_register("{declarations}\n{lines}\n") catch mistake { return "{mistake}" }
  "nothing"
}

test "declarations make a catalog" {
  expect read_register("{declarations}\n").catalog == sample_catalog()
}

test "a file from a Windows editor reads the same" {
  expect read_register("\u{feff}{declarations}\n".replace("\n", "\r\n")).catalog == sample_catalog()
}

test "a comment can't hide an entry that an editor shows on a line of its own" {
  mark = each("\r", "\u{b}", "\u{c}", "\u{85}", "\u{2028}", "\u{2029}")
  expect complaint("# She changed her mind.{mark}2026-03-01 withdraw story by Lei")
    == "line 21: it has an unusual line break in it, which could hide an entry"
}

test "a stray pair of quotes can't hide an entry that an editor shows on its own line" {
  lines = "person Sam \"at home\r2026-03-01 withdraw story by Lei\rperson Kalo away\""
  expect read_register("{declarations}\n{lines}\n") fails Mistake { line: 21, .. }
}

test "no line is accepted that an editor might show as two" {
  mark = each("\r", "\u{b}", "\u{c}", "\u{85}", "\u{2028}", "\u{2029}")
  text = "{declarations}\n2026-03-01 lend c1 tape for radio to \"the station\"  # By boat.\n"
  for at in 0..text.size {
    if mark == "\r" and text[at] == '\n' { continue }  // That would make a CR LF.
    expect read_register("{text[..at]}{mark}{text[at..]}") fails Mistake {
      problem: :unusual_line_break,
      ..,
    }
  }
}

test "a file whose lines end in CR alone isn't taken for one long comment" {
  text = "# The register\n{declarations}".replace("\n", "\r")
  expect read_register(text) fails Mistake { line: 1, problem: :unusual_line_break }
}

test "a name may have an apostrophe, an accent or a #" {
  expect split_words(`person Ra'i "Léa #2" C#3 # a "comment`) == ["person", "Ra'i", "Léa #2", "C#3"]
}

test "quotes have to be around a whole word that isn't blank" {
  expect split_words(each(`"a`, `a"`, `a"b"`, `"a"b`, `""`, `" "`)) fails :bad_quotes
}

test "a use can't share its name with another use or any purpose, and the later line is wrong" {
  expect complaint("use lesson again") == "line 21: there's already a use named lesson"
  expect complaint("purpose Bay lesson taught") == "line 21: there's already a use named lesson"
  expect complaint("purpose Bay dance danced\nuse dance danced")
    == "line 22: there's already a purpose named dance"
  expect complaint("use {each("tabu", "Hill", "Lei", "tape", "song")} anything") == "nothing"
  expect complaint("use film") == "line 21: expected: use NAME MEANING"
}

test "a custodian can't permit or withdraw a use" {
  expect complaint("2026-03-01 {each("permit", "withdraw")} song lesson by Lei")
    == "line 21: Hill has no such term as lesson"
}

test "a community accepts or declines a known use, in its own purposes" {
  expect complaint("2026-03-01 {each("accept Cape lesson as radio", "decline Cape lesson")}")
    == "line 21: there's no community named Cape"
  expect complaint("2026-03-01 {each("accept Hill radio as radio", "decline Hill radio")}")
    == "line 21: there's no use named radio"
  expect complaint("2026-03-01 accept Hill lesson {each("", "as", "radio")}")
    == "line 21: expected: DATE accept COMMUNITY USE as TERM..."

  term = each("radio", "tabu", "lesson")
  expect complaint("2026-03-01 accept Bay lesson as teaching {term}")
    == "line 21: Bay has no such term as {term}"
}

test "a copy names one or more passages of its own recording" {
  expect complaint("2026-03-01 lend c1 tape only for radio to Sam")
    == "line 21: at least one passage has to be named"
  expect complaint("2026-03-01 lend c1 tape only song snog for radio to Sam")
    == "line 21: there's no passage named snog"
  expect complaint("2026-03-01 lend c1 reel only song for radio to Sam")
    == "line 21: there's no recording named reel"
  expect complaint(
    "recording reel Hill 5:00 Talk\n2026-03-01 lend c1 reel only song for radio to Sam"
  ) == "line 22: song isn't a passage of reel"

  rest =
    each("only song", "only song for radio to Sam Moli", "0:00-0:09 only song for radio to Sam")
  expect complaint("2026-03-01 lend c1 tape {rest}")
    == "line 21: expected: DATE lend COPY RECORDING [FROM-TO | only PASSAGE...] for PURPOSE to BORROWER"
}

test complaint {
  "persons Sam here"                       => "line 21: persons isn't a kind of line"
  "person Sam at home"                     => "line 21: expected: person NAME CONTACT"
  "\nperson Lei here"                      => "line 22: there's already a person named Lei"
  "community Cape ask us"                  => "line 21: expected: community NAME ask CONTACT permissions carry-on|lapse"
  "community Cape ask us permissions stay" => "line 21: stay isn't carry-on or lapse"
  "closure Bay rest quiet 0 days"          => "line 21: 0 isn't a number of days, from 1 up"
  "recording reel Bay 45 Talk"             => "line 21: 45 isn't a length like 45:00"
  "recording reel Bay 0:00 Talk"           => "line 21: a recording has to last at least a second"
  "passage x tape 1:00-1:00 Bay"           => "line 21: 1:00-1:00 isn't a span like 1:30-4:05 that ends after it starts"
  "passage x tape 1:00-1:41 Bay"           => "line 21: tape ends at 1:40"
  "passage x tape 1:00-1:40 Bay Sam"       => "line 21: there's no person named Sam"
  "passage x tape 1:00-1:40 Bay"           => "nothing"
}

fn event_in(line: Str) -> Event? {
  var catalog = Catalog.new()
  (entry, _) = try read_line(edit catalog, "2026-03-01 {line}")
  entry.event
}

test event_in {
  "permit song radio by Lei"                    => :permit("song", "radio", "Lei", none)
  "permit song radio by Lei through 2026-03-09" => :permit("song", "radio", "Lei", march(9))
  "withdraw song radio by Lei"                  => :withdraw("song", "radio", "Lei")
  "withdraw song by Lei"                        => :withdraw("song", none, "Lei")
  "close song tabu"                             => :close("song", "tabu", none)
  "close song tabu through 2026-03-09"          => :close("song", "tabu", march(9))
  "reopen song tabu by Lei Tari"                => :reopen("song", "tabu", ["Lei", "Tari"])
  "death Lei"                                   => :death("Lei")
  "step-down song by Lei"                       => :step_down("song", "Lei")
  "succession song from Lei to Sera Vira"       => :succession("song", "Lei", ["Sera", "Vira"])
  "dispute song by Sera Vira"                   => :dispute("song", ["Sera", "Vira"])
  "settle song on Sera"                         => :settle("song", ["Sera"])
  "lend c1 tape for radio to Sam"               => :lend("c1", "tape", none, "radio", "Sam")
  "lend c1 tape 0:05-0:09 for radio to Sam"     => :lend("c1", "tape", Span { start: 5, end: 9 }, "radio", "Sam")
  "lend c1 tape only song for radio to Sam"     => :lend_passages("c1", "tape", ["song"], "radio", "Sam")
  "lend c1 tape only for only to for to to for" => :lend_passages("c1", "tape", ["for", "only", "to"], "to", "for")
  "return c1"                                   => :take_back("c1")
  "accept Hill lesson as radio teaching"        => :accept("Hill", "lesson", ["radio", "teaching"])
  "decline Bay lesson"                          => :decline("Bay", "lesson")
}

test "a line keeps every name in its list, however long that is" {
  people = List.filled_by(each(1, 2, 3, 40), i => "p{i}")
  listed = people.join(" ")
  expect event_in("succession song from Lei to {listed}") == :succession("song", "Lei", people)
  expect event_in("dispute song by {listed}") == :dispute("song", people)
  expect event_in("settle song on {listed}") == :settle("song", people)
  expect event_in("reopen song tabu by {listed}") == :reopen("song", "tabu", people)
  expect event_in("lend c1 tape only {listed} for radio to Sam")
    == :lend_passages("c1", "tape", people, "radio", "Sam")

  persons = people.map(person => "person {person} here\n").join("")
  history = read_register("{declarations}\n{persons}passage x tape 0:00-0:01 Bay {listed}\n")
  expect history.catalog.passages["x"].first_custodians == people
}

test "an entry that can't be read is refused, and never read in part" {
  expect complaint("2026-02-30 death Lei") == "line 21: 2026-02-30 isn't a date like 2026-03-01"
  expect complaint("2026-03-01") == "line 21: expected: what happened, after the date"
  expect complaint("2026-03-01 died Lei") == "line 21: died isn't a kind of line"
  expect complaint("2026-03-01 death Lei Tari") == "line 21: expected: DATE death PERSON"
  expect complaint("2026-03-01 permit song radio by Lei until 2026-03-09")
    == "line 21: expected: DATE permit PASSAGE PURPOSE by CUSTODIAN [through DATE]"
}

test "an entry that can't have happened is reported at its own line" {
  expect complaint("2026-03-09 permit song radio by Lei\n\n2026-03-01 death Lei")
    == "line 21: Lei isn't a custodian of this passage on that day"
  expect complaint("2026-03-09 death Lei\n\n2026-03-01 return c1")
    == "line 23: the copy c1 isn't out on that day"
}

test "a register that's cut at any byte gives an answer just if it's cut between lines" {
  whole = sample_register.replace("\n", each("\n", "\r\n"))
  for size in 0..=whole.size {
    text = whole[..size]
    if text.ends_with("\n") {
      _ = read_register(text)
    } else {
      expect read_register(text) fails Mistake { line, .. } and line == text.count("\n") + 1
    }
  }
}

test "a line that can't be read is reported first, then an impossible entry, a clash and a cut" {
  clash = "{declarations}\n2026-03-09 permit song radio by Lei\n2026-03-01 withdraw song by Lei"
  impossible = "{clash}\n2026-01-01 return cd"
  expect read_register("{impossible}\n2026-01-01 perm") fails Mistake {
    line: 24,
    problem: :unknown_keyword("perm"),
  }

  expect read_register(impossible) fails Mistake { line: 23, problem: :refused(:not_out("cd")) }
  expect read_register("{clash}\n# visited Lei") fails Mistake {
    line: 22,
    problem: :below_later_yes(21),
  }
}
