import ./sample { sample_catalog }

const declarations = """
  community Hill ask "the council" permissions carry-on
  purpose Hill teaching "played in schools"
  purpose Hill radio broadcast  # A single word needs no quotes.
  closure Hill tabu "set apart"
  mourning Hill sori mourning 5 days

  community Bay ask "the elders" permissions lapse
  purpose Bay teaching "taught to our children"
  closure Bay tabu rested 3 days

  person Lei "at home"
  person Tari "at home"
  person Vira "at home"
  person Sera "at home"

  # Spaces and tabs may line things up.
  recording tape Hill 1:40 "Songs and stories"
  passage story\ttape 0:00-1:00 Hill Lei
  passage song  tape 0:40-1:10 Hill Lei Tari
  passage chant tape 1:10-1:30 Bay  Vira
  """

// Returns what's said about a register that has these lines after the declarations.
fn complaint(lines: Str) -> Text {
  _ = read_register("{declarations}\n{lines}") catch mistake { return "{mistake}" }
  "nothing"
}

test "declarations make a catalog" {
  expect read_register(declarations).catalog == sample_catalog()
}

test "a file from a Windows editor reads the same" {
  expect read_register("\u{feff}" + declarations.replace("\n", "\r\n")).catalog == sample_catalog()
}

test "a name may have an apostrophe, an accent or a #" {
  expect split_words(`person Ra'i "Léa #2" C#3 # a "comment`) == ["person", "Ra'i", "Léa #2", "C#3"]
}

test "quotes have to be around a whole word that isn't blank" {
  expect split_words(each(`"a`, `a"`, `a"b"`, `"a"b`, `""`, `" "`)) fails :bad_quotes
}

test complaint {
  "persons Sam here"                       => "line 21: persons isn't a kind of line"
  "person Sam at home"                     => "line 21: expected: person NAME CONTACT"
  "\nperson Lei here"                      => "line 22: there's already a person named Lei"
  "community Cape ask us"                  => "line 21: expected: community NAME ask CONTACT permissions carry-on|lapse"
  "community Cape ask us permissions stay" => "line 21: stay isn't carry-on or lapse"
  "closure Bay rest quiet 0 days"          => "line 21: 0 isn't a number of days, from 1 up"
  "recording reel Bay 45 Talk"             => "line 21: 45 isn't a length like 45:00"
  "recording reel Bay 0:00 Talk"           => "line 21: a recording has to last at least a second"
  "passage x tape 1:00-1:00 Bay"           => "line 21: 1:00-1:00 isn't a span like 1:30-4:05 that ends after it starts"
  "passage x tape 1:00-1:41 Bay"           => "line 21: tape ends at 1:40"
  "passage x tape 1:00-1:40 Bay Sam"       => "line 21: there's no person named Sam"
  "passage x tape 1:00-1:40 Bay"           => "nothing"
}
