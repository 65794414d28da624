// Which passages a death closes, and what opens them again.
import server/scenarios { run_command }
import ../main { expect_output, with_register }
import ../model_writing { file_of }
import ./registers { lent_tape, sample_register }

test "mourning goes on after the succession" with scenarios {
  expect_output(
    sample_register,
    "available register tape-14 skul --on 2026-03-01",
    """
      tape-14 (An evening of stories and songs) for skul on 2026-03-01
        For Highlands, skul means: played to children in school
        For Saltwater, skul means: taught by an elder, to our own children

      0:00-0:30    closed: in no passage
      0:30-12:00   closed: eel-story
      12:00-20:00  open

      Why passages are closed
        eel-story: sori from 2026-01-12 through 2026-04-21 (a custodian's songs rest after their death)

      Whom to ask
        Sera Moli (phone 555 0142), about eel-story
        Highlands (the council of chiefs, at the nakamal), about what's in no passage
      """,
  )
}

test "a death recalls every copy that's out, and names the community to ask" with scenarios {
  with_register(sample_register, () => {
    lines = run_command("recall register --on 2026-01-12").stdout.lines().map(line => "{line}")
    expect lines.filter(line => line.starts_with("Recall"))
      == ["Recall usb-1 from Hilltop School", "Recall cd-7 from Island Radio"]
    expect lines.has("  eel-story: nobody has yet succeeded Lei Moli")
    expect lines.has("  Ask Highlands (the council of chiefs, at the nakamal), about eel-story")
  })
}

test "a death recalls a copy, before or after that day's successions" with scenarios {
  var entries: List<Text> = [
    "2026-01-12 succession eel from Lei to Sera",
    "2026-01-12 succession yam from Lei to Sera",
  ]
  entries.insert(each(0..3), "2026-01-12 death Lei")
  expect_output(
    lent_tape + file_of(entries),
    "recall register --on 2026-01-13",
    """
      1 copy to recall on 2026-01-13, of 1 out

      Recall usb from School
        It holds tape 0:00-10:00, lent for skul on 2025-04-01
        0:00-6:00   closed: eel
        6:00-10:00  closed: yam
        eel: sori from 2026-01-12 through 2026-04-21 (songs rest)
        yam: sori from 2026-01-12 through 2026-04-21 (songs rest)
        Ask Sera (by the church), about eel, yam
      """,
  )
}

test "a place that was passed on the day before a death begins no mourning" with scenarios {
  expect_output(
    lent_tape + file_of([
      "2026-01-11 succession eel from Lei to Sera",
      "2026-01-12 succession yam from Lei to Tari",
      "2026-01-12 death Lei",
    ]),
    "available register tape skul --on 2026-04-21",
    """
      tape (Songs) for skul on 2026-04-21
        For Hill, skul means: played in school

      0:00-6:00   open
      6:00-10:00  closed: yam

      Why passages are closed
        yam: sori from 2026-01-12 through 2026-04-21 (songs rest)

      Whom to ask
        Tari (the clinic), about yam
      """,
  )
}

test "a place that was gained on the day of a death is mourned once, kept or not" with scenarios {
  expect_output(
    lent_tape + file_of([
      "2026-01-12 succession eel from Lei to Sera",
      "2026-01-12 succession eel from Sera to Tari",
      "2026-01-12 succession yam from Lei to Sera",
      "2026-01-12 succession yam from Sera to Sera Tari",
      "2026-01-12 death Sera",
    ]),
    "available register tape skul --on 2026-01-12",
    """
      tape (Songs) for skul on 2026-01-12
        For Hill, skul means: played in school

      0:00-6:00   closed: eel
      6:00-10:00  closed: yam

      Why passages are closed
        eel: sori from 2026-01-12 through 2026-04-21 (songs rest)
        yam: nobody has yet succeeded Sera
        yam: sori from 2026-01-12 through 2026-04-21 (songs rest)

      Whom to ask
        Tari (the clinic), about eel
        Hill (the chiefs), about yam
      """,
  )
}

test "a place that was filled or lost in a settlement on the day of a death is mourned"
    with scenarios {
  expect_output(
    lent_tape + file_of([
      "2025-06-01 step-down eel by Lei",
      "2025-07-01 dispute yam by Tari",
      "2026-01-12 succession eel from Lei to Sera",
      "2026-01-12 settle yam on Tari",
      "2026-01-12 death Lei",
    ]),
    "available register tape skul --on 2026-02-01",
    """
      tape (Songs) for skul on 2026-02-01
        For Hill, skul means: played in school

      0:00-6:00   closed: eel
      6:00-10:00  closed: yam

      Why passages are closed
        eel: sori from 2026-01-12 through 2026-04-21 (songs rest)
        yam: sori from 2026-01-12 through 2026-04-21 (songs rest)
        yam: Tari hasn't given permission

      Whom to ask
        Sera (by the church), about eel
        Tari (the clinic), about yam
      """,
  )
}

test "mourning for a place that was passed on is lifted like any other" with scenarios {
  expect_output(
    lent_tape + file_of([
      "2026-01-12 succession eel from Lei to Sera",
      "2026-01-12 succession yam from Lei to Tari",
      "2026-01-12 death Lei",
      "2026-02-01 reopen eel sori by Sera",
    ]),
    "available register tape skul --on 2026-02-01",
    """
      tape (Songs) for skul on 2026-02-01
        For Hill, skul means: played in school

      0:00-6:00   open
      6:00-10:00  closed: yam

      Why passages are closed
        yam: sori from 2026-01-12 through 2026-04-21 (songs rest)

      Whom to ask
        Tari (the clinic), about yam
      """,
  )
}

test "one reopen ends the mourning for two people, unless a close follows it" with scenarios {
  register = lent_tape + file_of([
    "2026-01-12 succession eel from Lei to Sera",
    "2026-01-12 death Lei",
    "2026-02-01 succession eel from Sera to Tari",
    "2026-02-01 death Sera",
    "2026-03-01 reopen eel sori by Tari",
  ])
  question = "available register tape skul --on 2026-03-01"
  with_register(register, () => {
    expect run_command(question).stdout.contains("0:00-6:00   open\n")
  })

  with_register(register + "2026-03-01 close eel sori through 2026-05-11\n", () => {
    expect run_command(question).stdout.contains("eel: sori from 2026-03-01 through 2026-05-11")
  })
}
