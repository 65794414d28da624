// These tests run the real main on a simulated machine, which has the sample register.
import random
import tasks
import server/scenarios { CommandResult, run_command, start_command, write_file }
import ./command/registers { lent_tape, sample_register, tape_with_overlap, tape_with_pauses }
import ./model { date }
import ./model_draws { shuffled_register }
import ./model_pages { ambiguous_loans, deaths_without_place, not_yet_in_effect }
import ./model_writing { file_of }
import ./register { Mistake, read_register }

// Runs the scene on a machine that has the command, and this text in a file named register.
pub fn with_register(register: Str, scene: fn()) {
  scenarios.run(main, autostart: false, () => {
    write_file("register", register)
    scene()
  })
}

// The command prints just these lines, and exits with 0.
pub fn expect_output(register: Str, arguments: Str, lines: Str) {
  with_register(register, () => {
    expect run_command(arguments) == CommandResult { stdout: "{lines}\n" }
  })
}

test "check counts what's in the register, and lists the copy lent for skul" with scenarios {
  expect_output(
    sample_register,
    "check register",
    """
      The register is in order: 1 recording, 3 passages and 15 entries.

      Copies out for a word with different meanings
        line 31: usb-1, lent for skul
      """,
  )
}

test "mourning goes on after the succession" with scenarios {
  expect_output(
    sample_register,
    "available register tape-14 skul --on 2026-03-01",
    """
      tape-14 (An evening of stories and songs) for skul on 2026-03-01
        For Highlands, skul means: played to children in school
        For Saltwater, skul means: taught by an elder, to our own children

      0:00-0:30    closed: in no passage
      0:30-12:00   closed: eel-story
      12:00-20:00  open

      Why passages are closed
        eel-story: sori from 2026-01-12 through 2026-04-21 (a custodian's songs rest after their death)

      Whom to ask
        Sera Moli (phone 555 0142), about eel-story
        Highlands (the council of chiefs, at the nakamal), about what's in no passage
      """,
  )
}

test "an inherited withdrawal, an expired permission and a dispute" with scenarios {
  expect_output(
    sample_register,
    "available register tape-14 redio --on 2026-06-01",
    """
      tape-14 (An evening of stories and songs) for redio on 2026-06-01
        For Highlands, redio means: broadcast on the radio
        Saltwater has no such term as redio

      0:00-0:30    closed: in no passage
      0:30-8:00    closed: eel-story
      8:00-12:00   closed: eel-story, yam-song
      12:00-15:00  closed: yam-song
      15:00-20:00  closed: canoe-song

      Why passages are closed
        eel-story: Lei Moli withdrew permission on 2025-09-20, and Sera Moli inherits that
        yam-song: the permission of Tari ran through 2025-12-31
        canoe-song: Saltwater has no such term as redio
        canoe-song: its custodianship is disputed by Kalo

      Whom to ask
        Sera Moli (phone 555 0142), about eel-story
        Tari (ask at the clinic), about yam-song
        Saltwater (the fieldworker, at the co-op store), about canoe-song
        Highlands (the council of chiefs, at the nakamal), about what's in no passage
      """,
  )
}

test "the sample's use counts as a different term in each community" with scenarios {
  expect_output(
    sample_register,
    "available register tape-14 lesson --on 2025-08-01",
    """
      tape-14 (An evening of stories and songs) for lesson on 2025-08-01
        lesson means: played to a class
        For Highlands, lesson counts as skul: played to children in school
        For Saltwater, lesson counts as tijim: played in a classroom, in any village

      0:00-0:30    closed: in no passage
      0:30-15:00   open
      15:00-20:00  closed: canoe-song

      Why passages are closed
        canoe-song: for tijim, Vira hasn't given permission

      Whom to ask
        Vira (by the Friday boat), about canoe-song
        Highlands (the council of chiefs, at the nakamal), about what's in no passage
      """,
  )
}

test "a withdrawal recalls the copy lent for that purpose, from that day on" with scenarios {
  expect_output(
    sample_register,
    "recall register --on 2025-09-19",
    "0 copies to recall on 2025-09-19, of 2 out",
  )
  expect_output(
    sample_register,
    "recall register --on 2025-09-20",
    """
      1 copy to recall on 2025-09-20, of 2 out

      Recall cd-7 from Island Radio
        It holds tape-14 0:30-15:00, lent for redio on 2025-06-10
        0:30-12:00   closed: eel-story
        12:00-15:00  open
        eel-story: Lei Moli withdrew permission on 2025-09-20
        Ask Lei Moli (upper village, beside the church), about eel-story
      """,
  )
}

test "a death recalls every copy that's out, and names the community to ask" with scenarios {
  with_register(sample_register, () => {
    lines = run_command("recall register --on 2026-01-12").stdout.lines().map(line => "{line}")
    expect lines.filter(line => line.starts_with("Recall"))
      == ["Recall usb-1 from Hilltop School", "Recall cd-7 from Island Radio"]
    expect lines.has("  eel-story: nobody has yet succeeded Lei Moli")
    expect lines.has("  Ask Highlands (the council of chiefs, at the nakamal), about eel-story")
  })
}

test "an unknown custodian, a closure with no end and several claimants" with scenarios {
  register = sample_register + file_of([
    "passage opening tape-14 0:00-0:30 Saltwater",
    "2026-09-01 close yam-song tabu",
    "2026-09-02 dispute canoe-song by Kalo Tari",
  ])
  with_register(register, () => {
    page = run_command("available register tape-14 skul --on 2026-09-02").stdout
    expect page.ends_with("""
      Why passages are closed
        yam-song: tabu from 2026-09-01 until it's lifted (set apart until the custodians say otherwise)
        canoe-song: its custodianship is disputed by Kalo, Tari
        opening: no custodian is known

      Whom to ask
        Tari (ask at the clinic), about yam-song
        Saltwater (the fieldworker, at the co-op store), about canoe-song, opening

      """)
  })
}

test "a death recalls a copy, before or after that day's successions" with scenarios {
  var entries: List<Text> = [
    "2026-01-12 succession eel from Lei to Sera",
    "2026-01-12 succession yam from Lei to Sera",
  ]
  entries.insert(each(0..3), "2026-01-12 death Lei")
  expect_output(
    lent_tape + file_of(entries),
    "recall register --on 2026-01-13",
    """
      1 copy to recall on 2026-01-13, of 1 out

      Recall usb from School
        It holds tape 0:00-10:00, lent for skul on 2025-04-01
        0:00-6:00   closed: eel
        6:00-10:00  closed: yam
        eel: sori from 2026-01-12 through 2026-04-21 (songs rest)
        yam: sori from 2026-01-12 through 2026-04-21 (songs rest)
        Ask Sera (by the church), about eel, yam
      """,
  )
}

test "a place that was passed on the day before a death begins no mourning" with scenarios {
  expect_output(
    lent_tape + file_of([
      "2026-01-11 succession eel from Lei to Sera",
      "2026-01-12 succession yam from Lei to Tari",
      "2026-01-12 death Lei",
    ]),
    "available register tape skul --on 2026-04-21",
    """
      tape (Songs) for skul on 2026-04-21
        For Hill, skul means: played in school

      0:00-6:00   open
      6:00-10:00  closed: yam

      Why passages are closed
        yam: sori from 2026-01-12 through 2026-04-21 (songs rest)

      Whom to ask
        Tari (the clinic), about yam
      """,
  )
}

test "a place that was gained on the day of a death is mourned once, kept or not" with scenarios {
  expect_output(
    lent_tape + file_of([
      "2026-01-12 succession eel from Lei to Sera",
      "2026-01-12 succession eel from Sera to Tari",
      "2026-01-12 succession yam from Lei to Sera",
      "2026-01-12 succession yam from Sera to Sera Tari",
      "2026-01-12 death Sera",
    ]),
    "available register tape skul --on 2026-01-12",
    """
      tape (Songs) for skul on 2026-01-12
        For Hill, skul means: played in school

      0:00-6:00   closed: eel
      6:00-10:00  closed: yam

      Why passages are closed
        eel: sori from 2026-01-12 through 2026-04-21 (songs rest)
        yam: nobody has yet succeeded Sera
        yam: sori from 2026-01-12 through 2026-04-21 (songs rest)

      Whom to ask
        Tari (the clinic), about eel
        Hill (the chiefs), about yam
      """,
  )
}

test "so is a vacant place that was filled that day, and one that a settlement took"
    with scenarios {
  expect_output(
    lent_tape + file_of([
      "2025-06-01 step-down eel by Lei",
      "2025-07-01 dispute yam by Tari",
      "2026-01-12 succession eel from Lei to Sera",
      "2026-01-12 settle yam on Tari",
      "2026-01-12 death Lei",
    ]),
    "available register tape skul --on 2026-02-01",
    """
      tape (Songs) for skul on 2026-02-01
        For Hill, skul means: played in school

      0:00-6:00   closed: eel
      6:00-10:00  closed: yam

      Why passages are closed
        eel: sori from 2026-01-12 through 2026-04-21 (songs rest)
        yam: sori from 2026-01-12 through 2026-04-21 (songs rest)
        yam: Tari hasn't given permission

      Whom to ask
        Sera (by the church), about eel
        Tari (the clinic), about yam
      """,
  )
}

test "mourning for a place that was passed on is lifted like any other" with scenarios {
  expect_output(
    lent_tape + file_of([
      "2026-01-12 succession eel from Lei to Sera",
      "2026-01-12 succession yam from Lei to Tari",
      "2026-01-12 death Lei",
      "2026-02-01 reopen eel sori by Sera",
    ]),
    "available register tape skul --on 2026-02-01",
    """
      tape (Songs) for skul on 2026-02-01
        For Hill, skul means: played in school

      0:00-6:00   open
      6:00-10:00  closed: yam

      Why passages are closed
        yam: sori from 2026-01-12 through 2026-04-21 (songs rest)

      Whom to ask
        Tari (the clinic), about yam
      """,
  )
}

test "one reopen ends the mourning for two people, unless a close follows it" with scenarios {
  register = lent_tape + file_of([
    "2026-01-12 succession eel from Lei to Sera",
    "2026-01-12 death Lei",
    "2026-02-01 succession eel from Sera to Tari",
    "2026-02-01 death Sera",
    "2026-03-01 reopen eel sori by Tari",
  ])
  question = "available register tape skul --on 2026-03-01"
  with_register(register, () => {
    expect run_command(question).stdout.contains("0:00-6:00   open\n")
  })

  with_register(register + "2026-03-01 close eel sori through 2026-05-11\n", () => {
    expect run_command(question).stdout.contains("eel: sori from 2026-03-01 through 2026-05-11")
  })
}

test "a community is asked about a purpose that it lacks, and not its custodians" with scenarios {
  expect_output(
    tape_with_overlap,
    "available register tape skul --on 2026-03-01",
    """
      tape (Songs) for skul on 2026-03-01
        For Hill, skul means: played in school
        Bay has no such term as skul

      0:00-5:00   open
      5:00-10:00  closed: canoe

      Why passages are closed
        canoe: Bay has no such term as skul

      Whom to ask
        Bay (the fieldworker), about canoe
      """,
  )
}

test "an overlap opens for a use that each community accepts in its own word" with scenarios {
  expect_output(
    tape_with_overlap
      + file_of(["2025-03-01 accept Hill lesson as skul", "2025-03-01 accept Bay lesson as tijim"]),
    "available register tape lesson --on 2025-03-01",
    """
      tape (Songs) for lesson on 2025-03-01
        lesson means: played to a class
        For Hill, lesson counts as skul: played in school
        For Bay, lesson counts as tijim: taught to children

      0:00-10:00  open
      """,
  )
}

test "each custodian's reasons for a use name their terms, and an accept waits for its day"
    with scenarios {
  expect_output(
    tape_with_overlap + file_of([
      "2025-03-01 accept Hill lesson as kopi skul kopi",
      "2025-04-01 withdraw eel skul by Tari",
      "2025-04-01 permit eel kopi by Lei through 2025-12-31",
      "2026-01-02 accept Bay lesson as tijim",
    ]),
    "available register tape lesson --on 2026-01-01",
    """
      tape (Songs) for lesson on 2026-01-01
        lesson means: played to a class
        For Hill, lesson counts as skul: played in school
        For Hill, lesson counts as kopi: kept by the listener
        Bay hasn't said what lesson counts as

      0:00-5:00   closed: eel
      5:00-6:00   closed: eel, canoe
      6:00-10:00  closed: canoe

      Why passages are closed
        eel: for kopi, the permission of Lei ran through 2025-12-31
        eel: for skul, Tari withdrew permission on 2025-04-01
        eel: for kopi, Tari hasn't given permission
        canoe: Bay hasn't said what lesson counts as

      Whom to ask
        Lei (upper village), about eel
        Tari (the clinic), about eel
        Bay (the fieldworker), about canoe
      """,
  )
}

test "a decline recalls the copies that hold that community's passages" with scenarios {
  expect_output(
    tape_with_overlap + file_of([
      "2025-03-01 accept Hill lesson as skul",
      "2025-03-01 accept Bay lesson as tijim",
      "2025-04-01 lend usb tape for lesson to School",
      "2025-04-01 lend cd tape 0:00-5:00 for lesson to College",
      "2026-01-20 close canoe tabu",
      "2026-02-01 decline Bay lesson",
    ]),
    "recall register --on 2026-02-01",
    """
      1 copy to recall on 2026-02-01, of 2 out

      Recall usb from School
        It holds tape 0:00-10:00, lent for lesson on 2025-04-01
        0:00-5:00   open
        5:00-10:00  closed: canoe
        canoe: Bay declined lesson on 2026-02-01
        canoe: tabu from 2026-01-20 until it's lifted (set apart)
        Ask Bay (the fieldworker), about canoe
      """,
  )
}

test "an inherited withdrawal of a left-out term closes a passage, even after a decline"
    with scenarios {
  expect_output(
    tape_with_overlap + file_of([
      "2025-03-01 accept Bay lesson as tijim",
      "2025-03-01 accept Hill lesson as redio kopi",
      "2025-05-01 withdraw eel redio by Lei",
      "2025-06-01 succession eel from Lei to Sera",
      "2025-07-01 decline Hill lesson",
      "2025-08-01 accept Hill lesson as skul",
    ]),
    "available register tape lesson --on 2026-03-01",
    """
      tape (Songs) for lesson on 2026-03-01
        lesson means: played to a class
        For Hill, lesson counts as skul: played in school
        For Hill, lesson once counted as redio: on the radio
        For Hill, lesson once counted as kopi: kept by the listener
        For Bay, lesson counts as tijim: taught to children

      0:00-6:00   closed: eel
      6:00-10:00  open

      Why passages are closed
        eel: for redio, Lei withdrew permission on 2025-05-01, and Sera inherits that

      Whom to ask
        Sera (by the church), about eel
      """,
  )
}

test "a permission lifts the withdrawal of a left-out term, even once it has run out"
    with scenarios {
  expect_output(
    tape_with_overlap + file_of([
      "2025-03-01 accept Bay lesson as tijim",
      "2025-03-01 accept Hill lesson as redio skul",
      "2025-05-01 withdraw eel redio by Lei",
      "2025-08-01 accept Hill lesson as skul",
      "2025-09-01 permit eel redio by Lei through 2025-09-30",
    ]),
    "available register tape lesson --on 2026-03-01",
    """
      tape (Songs) for lesson on 2026-03-01
        lesson means: played to a class
        For Hill, lesson counts as skul: played in school
        For Hill, lesson once counted as redio: on the radio
        For Bay, lesson counts as tijim: taught to children

      0:00-10:00  open
      """,
  )
}

test "a use can be asked about on a recording whose communities haven't heard of it"
    with scenarios {
  expect_output(
    tape_with_overlap
      + file_of(["community Cove ask pastor permissions lapse", "recording reel Cove 1:00 Talk"]),
    "available register reel lesson --on 2026-03-01",
    """
      reel (Talk) for lesson on 2026-03-01
        lesson means: played to a class
        Cove hasn't said what lesson counts as

      0:00-1:00  closed: in no passage

      Whom to ask
        Cove (pastor), about what's in no passage
      """,
  )
}

test "uses shows what each community has said by that day" with scenarios {
  expect_output(
    tape_with_overlap + file_of([
      "use archive \"sent abroad\"",
      "community Cove ask \"the pastor\" permissions lapse",
      "2025-03-01 accept Hill lesson as skul",
      "2025-02-10 accept Hill lesson as redio",
      "2025-03-01 accept Bay lesson as tijim",
      "2026-02-01 decline Bay lesson",
      "2026-02-01 decline Cove archive",
      "2026-03-02 accept Hill archive as kopi",
    ]),
    "uses register --on 2026-03-01",
    """
      Uses on 2026-03-01

      lesson means: played to a class
        For Hill, lesson counts as skul: played in school
        For Hill, lesson once counted as redio: on the radio
        Bay declined lesson on 2026-02-01
        Cove hasn't said what lesson counts as

      archive means: sent abroad
        Hill hasn't said what archive counts as
        Bay hasn't said what archive counts as
        Cove declined archive on 2026-02-01
      """,
  )
}

test "uses is for today unless a day is given, and a register needn't have any" with scenarios {
  register = lent_tape.replace("use lesson \"played to a class\"\n", "")
  expect_output(register, "uses register", "Uses on 2027-03-01")
}

test "an accept in another community's term stops every answer" with scenarios {
  expect_mistake(
    tape_with_overlap
      + file_of(["2025-03-01 accept Hill lesson as skul", "2025-03-01 accept Bay lesson as skul"]),
    "line 22: Bay has no such term as skul",
  )
}

test "check shows a withdrawal whose year was mistyped" with scenarios {
  expect_output(
    lent_tape + file_of(["2062-01-12 withdraw eel skul by Lei"]),
    "check register",
    """
      The register is in order: 1 recording, 2 passages and 4 entries.

      Not yet in effect on 2027-03-01
        line 21: withdraw, dated 2062-01-12
      """,
  )
}

test "check lists the entries after a given day, in the order of the file" with scenarios {
  expect_output(
    lent_tape + file_of([
      "2062-01-12 withdraw eel skul by Lei",
      "",
      "# Agreed ahead of time",
      "2026-03-02 close yam sori",
      "2026-03-01 return usb",
    ]),
    "check register --on 2026-03-01",
    """
      The register is in order: 1 recording, 2 passages and 6 entries.

      Not yet in effect on 2026-03-01
        line 21: withdraw, dated 2062-01-12
        line 24: close, dated 2026-03-02
      """,
  )
}

test "an entry of that very day isn't waiting, whenever it ends" with scenarios {
  expect_output(
    lent_tape
      + file_of([each("2026-03-01 return usb", "2026-03-01 close yam sori through 2062-01-01")]),
    "check register --on 2026-03-01",
    "The register is in order: 1 recording, 2 passages and 4 entries.",
  )
}

fn listed(heading: Str, items: [Text]) -> Text {
  if items.is_empty() { return "" }
  "\n{heading}\n" + items.map(item => "  {item}\n").join("")
}

test "each of check's lists has all that belongs there, and nothing else" (seed: u64)
    with scenarios {
  var rng = random.new(seed)
  register = shuffled_register(edit rng)
  day = date(rng.below(27))
  lists = listed("Not yet in effect on {day}", not_yet_in_effect(register, day))
    + listed("Deaths that reached no passage", deaths_without_place(register, day))
    + listed("Copies out for a word with different meanings", ambiguous_loans(register, day))
  with_register(file_of(register.lines), () => {
    checked = run_command("check register --on {day}")
    expect checked.exit_code == 0
    expect checked.stdout.cut('\n').1 == lists
  })
}

test "a mistake in an entry that's waiting is still a mistake" with scenarios {
  expect_mistake(
    lent_tape + "2062-01-12 withdraw eel skul by Sera\n",
    "line 21: Sera isn't a custodian of this passage on that day",
  )
}

test "a pause recalls an excerpt, but not a copy of named songs" with scenarios {
  expect_output(
    tape_with_pauses + file_of([
      "2025-04-01 lend usb tape only eel yam canoe moon for lesson to School",
      "2025-04-01 lend cd tape 0:10-6:00 for lesson to College",
    ]),
    "recall register --on 2025-04-01",
    """
      1 copy to recall on 2025-04-01, of 2 out

      Recall cd from College
        It holds tape 0:10-6:00, lent for lesson on 2025-04-01
        0:10-3:00  open
        3:00-3:05  closed: in no passage
        3:05-6:00  open
        Ask Hill (the chiefs), about what's in no passage
      """,
  )
}

test "a song that was left off a copy doesn't recall it" with scenarios {
  expect_output(
    tape_with_pauses + file_of([
      "2025-04-01 lend usb tape only eel moon for skul to School",
      "2025-05-01 withdraw yam by Tari",
    ]),
    "recall register --on 2025-06-01",
    """
      0 copies to recall on 2025-06-01, of 1 out
      """,
  )
}

test "a recall names a copy's songs once each, and shows just their stretches" with scenarios {
  expect_output(
    tape_with_pauses + file_of([
      "2025-04-01 lend usb tape only canoe eel canoe for lesson to School",
      "2025-05-01 withdraw yam by Tari",
    ]),
    "recall register --on 2026-01-01",
    """
      1 copy to recall on 2026-01-01, of 1 out

      Recall usb from School
        It holds eel, canoe from tape, lent for lesson on 2025-04-01
        0:10-3:00  open
        6:05-9:00  closed: canoe
        canoe: for tijim, the permission of Vira ran through 2025-12-31
        Ask Vira (Friday boat), about canoe
      """,
  )
}

test "songs are named as declared and shown by position, and open ones that meet are joined"
    with scenarios {
  expect_output(
    tape_with_pauses + file_of([
      "2025-04-01 lend usb tape only canoe moon yam for lesson to School",
      "2025-04-01 lend cd tape only yam for skul to College",
      "2025-05-01 death Tari",
      "2025-05-20 return cd",
    ]),
    "recall register --on 2025-06-01",
    """
      1 copy to recall on 2025-06-01, of 1 out

      Recall usb from School
        It holds yam, moon, canoe from tape, lent for lesson on 2025-04-01
        3:05-6:00   closed: yam
        6:05-12:00  open
        yam: nobody has yet succeeded Tari
        yam: sori from 2025-05-01 through 2025-08-08 (songs rest)
        Ask Hill (the chiefs), about yam
      """,
  )
}

test "a copy that names a closed song goes straight on the recall list" with scenarios {
  expect_output(
    tape_with_pauses
      + file_of(["2025-04-01 lend usb tape only eel yam canoe moon for skul to School"]),
    "recall register --on 2025-04-01",
    """
      1 copy to recall on 2025-04-01, of 1 out

      Recall usb from School
        It holds eel, yam, moon, canoe from tape, lent for skul on 2025-04-01
        0:10-3:00   open
        3:05-6:00   open
        6:05-9:00   closed: canoe
        9:00-12:00  open
        canoe: Bay has no such term as skul
        Ask Bay (the fieldworker), about canoe
      """,
  )
}

test "it's a mistake to lend no song, or one from another recording" with scenarios {
  (songs, reason) =
    each(("eel rat", "rat isn't a passage of tape"), ("", "at least one passage has to be named"))
  entry = "2025-04-01 lend usb tape only {songs} for skul to School\n"
  expect_mistake(tape_with_pauses + entry, "line 28: {reason}")
}

// No command answers, even for a day before the mistake.
fn expect_mistake(register: Str, message: Str) {
  with_register(register, () => {
    for command in [
      "check register",
      "available register tape skul",
      "recall register",
      "uses register",
    ] {
      for day in ["2025-01-01", "2026-03-01"] {
        expect run_command("{command} --on {day}")
          == CommandResult { exit_code: 1, stderr: "custodians: {message}\n" }
      }
    }
  })
}

fn expect_clash(register: Str, line: Int, above: Int) {
  expect_mistake(
    register,
    "line {line}: line {above} is above it but dated later, and could undo it. "
      + "Correct a date, remove what's no longer meant, or put the two in date order",
  )
}

test "a permission agreed ahead of time doesn't undo a withdrawal that was entered since"
    with scenarios {
  expect_clash(
    lent_tape + file_of([
      "2026-01-01 permit eel skul by Lei",
      "2025-06-01 permit yam redio by Lei",
      "2025-12-01 withdraw eel by Lei",
    ]),
    line: 23,
    above: 21,
  )
}

test "nor does an old permission undo a withdrawal whose year was mistyped" with scenarios {
  expect_clash(lent_tape + file_of(["2016-01-12 withdraw yam skul by Lei"]), line: 21, above: 19)
}

test "nor a reopen a close, which is reported as the first of two clashes" with scenarios {
  expect_clash(
    lent_tape + file_of([
      "2025-05-01 close eel tabu through 2026-12-31",
      "2026-01-01 reopen eel tabu by Lei",
      "2025-11-20 close eel tabu through 2030-01-01",
      "2016-01-12 withdraw yam skul by Lei",
    ]),
    line: 23,
    above: 22,
  )
}

test "nor an accept a decline" with scenarios {
  expect_clash(
    lent_tape
      + file_of(["2026-01-01 accept Hill lesson as skul", "2025-12-01 decline Hill lesson"]),
    line: 22,
    above: 21,
  )
}

test "other late news goes anywhere" with scenarios {
  expect_output(
    tape_with_pauses + file_of([
      "2025-04-01 lend usb tape only eel yam for skul to School",
      "2026-01-01 permit eel redio by Lei",
      "2025-12-01 withdraw eel skul by Lei",
      "2025-07-01 succession yam from Tari to Tari Sera",
      "2025-08-01 withdraw yam skul by Sera",
      "2026-01-05 permit yam skul by Sera",
      "2025-12-05 permit yam skul by Tari",
      "2025-12-05 withdraw yam skul by Tari",
    ]),
    "recall register --on 2026-01-13",
    """
      1 copy to recall on 2026-01-13, of 1 out

      Recall usb from School
        It holds eel, yam from tape, lent for skul on 2025-04-01
        0:10-3:00  closed: eel
        3:05-6:00  closed: yam
        eel: Lei withdrew permission on 2025-12-01
        yam: Tari withdrew permission on 2025-12-05
        Ask Lei (upper village), about eel
        Ask Tari (the clinic), about yam
      """,
  )
}

test "a copy holds its passages as now declared, so a split recalls it once its lend is corrected"
    with scenarios {
  shortened = tape_with_pauses.replace("eel tape 0:10-3:00", "eel tape 0:10-2:00")
  split = shortened + file_of([
    "2025-04-01 lend usb tape only eel yam for skul to School",
    "passage rite tape 2:00-3:00 Hill Sera",
    "2026-01-12 withdraw rite by Sera",
  ])
  expect_output(
    split,
    "recall register --on 2026-01-13",
    "0 copies to recall on 2026-01-13, of 1 out",
  )
  expect_output(
    split.replace("only eel yam", "only eel rite yam"),
    "recall register --on 2026-01-13",
    """
      1 copy to recall on 2026-01-13, of 1 out

      Recall usb from School
        It holds eel, yam, rite from tape, lent for skul on 2025-04-01
        0:10-2:00  open
        2:00-3:00  closed: rite
        3:05-6:00  open
        rite: Sera withdrew permission on 2026-01-12
        Ask Sera (by the church), about rite
      """,
  )
}

test "a closed passage that a copy doesn't name recalls it for their shared seconds"
    with scenarios {
  expect_output(
    tape_with_pauses + file_of([
      "2025-04-01 lend usb tape only eel yam for skul to School",
      "passage z tape 2:59-3:05 Hill Sera",
    ]),
    "recall register --on 2026-01-13",
    """
      1 copy to recall on 2026-01-13, of 1 out

      Recall usb from School
        It holds eel, yam from tape, lent for skul on 2025-04-01
        0:10-2:59  open
        2:59-3:00  closed: z
        3:05-6:00  open
        z: Sera hasn't given permission
        Ask Sera (by the church), about z
      """,
  )
}

test "check lists each copy that's out for a word with different meanings" with scenarios {
  expect_output(
    tape_with_pauses + file_of([
      "2025-04-01 lend usb tape only eel yam for skul to School",
      "purpose Bay skul \"taught by an elder\"",
      "purpose Bay redio \"on the radio\"",
      "2025-05-01 lend cd tape for skul to College",
      "2025-06-01 return cd",
      "2025-03-01 lend card tape 5:00-7:00 for skul to Library",
      "2025-07-01 lend cd tape for redio to Radio",
      "2025-07-01 lend dvd tape for lesson to College",
      "2025-07-01 lend disk reel for skul to College",
      "2026-02-01 return card",
      "2025-10-01 death Sera",
    ]),
    "check register --on 2026-01-13",
    """
      The register is in order: 2 recordings, 5 passages and 15 entries.

      Not yet in effect on 2026-01-13
        line 37: return, dated 2026-02-01

      Deaths that reached no passage
        line 38: Sera, dated 2025-10-01

      Copies out for a word with different meanings
        line 28: usb, lent for skul
        line 33: card, lent for skul
      """,
  )
}

test "a label that was used again is listed once, at the line of the loan that's out"
    with scenarios {
  expect_output(
    lent_tape + file_of([
      "purpose Bay skul \"Played in school\"",
      "passage canoe tape 5:00-5:05 Bay",
      "2025-04-01 return usb",
      "2025-04-01 lend usb tape for skul to College",
      "2025-02-01 lend usb tape for skul to College",
      "2025-03-01 return usb",
    ]),
    "check register --on 2026-01-13",
    """
      The register is in order: 1 recording, 3 passages and 7 entries.

      Copies out for a word with different meanings
        line 24: usb, lent for skul
      """,
  )
}

test "check lists each death of someone who had no place that day" with scenarios {
  expect_output(
    lent_tape + file_of([
      "person lei home",
      "person Kalo bay",
      "person Noa store",
      "2026-01-12 death lei",
      "2025-05-01 succession yam from Lei to Kalo",
      "2025-06-01 succession yam from Kalo to Tari",
      "2025-06-02 death Kalo",
      "2025-07-01 succession yam from Tari to Vira",
      "2025-07-01 death Tari",
      "2025-08-01 step-down yam by Vira",
      "2025-09-01 death Vira",
      "2026-01-14 death Noa",
    ]),
    "check register --on 2026-01-13",
    """
      The register is in order: 1 recording, 2 passages and 12 entries.

      Not yet in effect on 2026-01-13
        line 32: death, dated 2026-01-14

      Deaths that reached no passage
        line 24: lei, dated 2026-01-12
        line 27: Kalo, dated 2025-06-02
      """,
  )
}

test "a claimant has no place, but a custodian whose community doesn't mourn has" with scenarios {
  expect_output(
    tape_with_overlap + file_of([
      "2025-06-01 dispute eel by Sera",
      "2026-01-13 death Vira",
      "2026-01-13 death Sera",
    ]),
    "check register --on 2026-01-13",
    """
      The register is in order: 1 recording, 2 passages and 6 entries.

      Deaths that reached no passage
        line 23: Sera, dated 2026-01-13
      """,
  )
}

const may_be_cut = "the file may be cut short. If it's whole, end it with a line break, by pressing Enter after this line"

test "a permission that was cut before its last day isn't read as endless" with scenarios {
  expect_mistake(lent_tape + "2025-04-01 permit eel skul by Lei", "line 21: {may_be_cut}")
}

test "an empty file is a mistake, with or without a byte-order mark" with scenarios {
  expect_mistake(each("", "\u{feff}"), "line 1: {may_be_cut}")
}

test "so is a last line with no line break that says nothing" with scenarios {
  expect_mistake(lent_tape + each("# visited Lei", " "), "line 21: {may_be_cut}")
}

test "a register that's cut at any byte gives an answer just if it's cut between lines" {
  whole = sample_register.replace("\n", each("\n", "\r\n"))
  for size in 0..=whole.size {
    text = whole[..size]
    if text.ends_with("\n") {
      _ = read_register(text)
    } else {
      expect read_register(text) fails Mistake { line, .. } and line == text.count("\n") + 1
    }
  }
}

test "a line that can't be read is reported first, then an impossible entry, a clash and a cut" {
  clash = lent_tape + "2016-01-12 withdraw eel by Lei"
  impossible = "{clash}\n2026-01-01 return cd"
  expect read_register("{impossible}\n2026-01-01 perm") fails Mistake {
    line: 23,
    problem: :unknown_keyword("perm"),
  }

  expect read_register(impossible) fails Mistake { line: 22, problem: :refused(:not_out("cd")) }
  expect read_register("{clash}\n# visited Lei") fails Mistake {
    line: 21,
    problem: :below_later_yes(18),
  }
}

test "the day is today unless another is given" with scenarios {
  with_register(sample_register, () => {
    expect run_command("available register tape-14 skul").stdout.contains("on 2027-03-01\n")
  })
}

test "a recall is for today too, so a permission can run out with no new entry" with scenarios {
  register = sample_register + "2026-09-01 permit yam-song skul by Tari through 2027-02-28\n"
  with_register(register, () => {
    expect run_command("recall register").stdout.starts_with("1 copy to recall on 2027-03-01,")
    expect run_command("recall register --on 2027-02-28").stdout.starts_with("0 copies")
  })
}

test "a mistake in the register stops every answer, even one for an earlier day" with scenarios {
  with_register(sample_register + "2026-09-01 withdraw yam-song by Kalo\n", () => {
    stderr = "custodians: line 41: Kalo isn't a custodian of this passage on that day\n"
    for arguments in ["check register", "available register tape-14 skul --on 2025-06-01"] {
      expect run_command(arguments) == CommandResult { exit_code: 1, stderr }
    }
  })
}

test "a wrong question or a missing file is reported" with scenarios {
  with_register(sample_register, () => {
    expect run_command("available register tape-15 skul")
      == CommandResult { exit_code: 1, stderr: "custodians: there's no recording named tape-15\n" }
    expect run_command("available register tape-14 film")
      == CommandResult { exit_code: 1, stderr: "custodians: Highlands has no such term as film\n" }
    expect run_command("check x")
      == CommandResult { exit_code: 2, stderr: "custodians: \"x\": no such file or folder\n" }
    expect run_command("available register tape-14 skul --on soon").exit_code == 2
    expect run_command("--help").stdout.contains("usage")
  })
}

test "a control character in the register doesn't reach the terminal" with scenarios {
  with_register(sample_register.replace("at the clinic", "\u{1b}[2A"), () => {
    expect run_command("available register tape-14 redio").stdout.contains("(ask \u{fffd}[2A)")
  })
}

test "nor does one in a recall list or a mistake" with scenarios {
  with_register(sample_register.replace("Island Radio", "\u{1b}[2A"), () => {
    expect run_command("recall register --on 2025-09-20").stdout.contains("from \u{fffd}[2A\n")
  })

  with_register("\u{1b}[2A", () => {
    expect run_command("check register").stderr
      == "custodians: line 1: \\x1b[2A isn't a kind of line\n"
  })
}

// Changes one byte of the sample, or cuts it off there. A loop that stops making progress runs into
// the limits and fails this test.
test "a damaged register doesn't hang or crash the program" (position: u16, new_byte: u8?) {
  var input = copy sample_register.bytes
  index = Int(position) % input.size
  if new_byte is some(byte) { input[index] = byte } else { input.truncate(index) }
  input.push('\n')  // Otherwise a cut would be refused before any answer was tried.
  _ = tasks.isolated(limits: tasks.Limits { cpu: :total(1s), memory: 1 << 28 }, () => {
    history = read_register(input.utf8_lossy()) catch _ { return "" }
    archive = history.on(Date { year: 2026, month: 1, day: 12 })
    report.recall_report(archive)
      + report.uses_report(archive)
      + (report.availability_report(archive, "tape-14", "lesson") catch _ { "" })
      + (report.availability_report(archive, "tape-14", "skul") catch _ { "" })
  })
}

test "a reader that goes away ends the tool with 141" with scenarios {
  with_register(sample_register, () => {
    process = start_command("check register")
    process.close_output()
    expect process.wait_for_exit(1m) == 141
  })
}
