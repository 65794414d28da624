// What `available` prints for a purpose: the stretches, the reasons and whom to ask.
import server/scenarios { CommandResult, run_command }
import ../main { expect_output, with_register }
import ../model_writing { file_of }
import ./registers { long_tape, sample_register, tape_with_overlap }

test "available explains an inherited withdrawal, an expired permission and a dispute"
    with scenarios {
  expect_output(
    sample_register,
    "available register tape-14 redio --on 2026-06-01",
    """
      tape-14 (An evening of stories and songs) for redio on 2026-06-01
        For Highlands, redio means: broadcast on the radio
        Saltwater has no such term as redio

      0:00-0:30    closed: in no passage
      0:30-8:00    closed: eel-story
      8:00-12:00   closed: eel-story, yam-song
      12:00-15:00  closed: yam-song
      15:00-20:00  closed: canoe-song

      Why passages are closed
        eel-story: Lei Moli withdrew permission on 2025-09-20, and Sera Moli inherits that
        yam-song: the permission of Tari ran through 2025-12-31
        canoe-song: Saltwater has no such term as redio
        canoe-song: its custodianship is disputed by Kalo

      Whom to ask
        Sera Moli (phone 555 0142), about eel-story
        Tari (ask at the clinic), about yam-song
        Saltwater (the fieldworker, at the co-op store), about canoe-song
        Highlands (the council of chiefs, at the nakamal), about what's in no passage
      """,
  )
}

test "available explains an unknown custodian, an endless closure and several claimants"
    with scenarios {
  register = sample_register + file_of([
    "passage opening tape-14 0:00-0:30 Saltwater",
    "2026-09-01 close yam-song tabu",
    "2026-09-02 dispute canoe-song by Kalo Tari",
  ])
  with_register(register, () => {
    page = run_command("available register tape-14 skul --on 2026-09-02").stdout
    expect page.ends_with("""
      Why passages are closed
        yam-song: tabu from 2026-09-01 until it's lifted (set apart until the custodians say otherwise)
        canoe-song: its custodianship is disputed by Kalo, Tari
        opening: no custodian is known

      Whom to ask
        Tari (ask at the clinic), about yam-song
        Saltwater (the fieldworker, at the co-op store), about canoe-song, opening

      """)
  })
}

test "a community is asked about a purpose that it lacks, and not its custodians" with scenarios {
  expect_output(
    tape_with_overlap,
    "available register tape skul --on 2026-03-01",
    """
      tape (Songs) for skul on 2026-03-01
        For Hill, skul means: played in school
        Bay has no such term as skul

      0:00-5:00   open
      5:00-10:00  closed: canoe

      Why passages are closed
        canoe: Bay has no such term as skul

      Whom to ask
        Bay (the fieldworker), about canoe
      """,
  )
}

test "a dispute names each claimant once, and hides the custodians' wishes" with scenarios {
  expect_output(
    long_tape + file_of([
      "passage drum tape 59:00-1:01:00 Hill",
      "2025-04-01 dispute eel by Sera",
      "2025-05-01 dispute eel by Vira Sera",
      "2025-05-02 withdraw eel skul by Tari",
    ]),
    "available register tape skul --on 2025-06-01",
    """
      tape (Songs) for skul on 2025-06-01
        For Hill, skul means: played in school
        For Bay, skul means: played in school

      0:00-30:00       closed: eel
      30:00-59:00      open
      59:00-1:01:00    closed: drum
      1:01:00-1:10:00  open

      Why passages are closed
        eel: its custodianship is disputed by Sera, Vira
        drum: no custodian is known

      Whom to ask
        Hill (the chiefs), about eel, drum
      """,
  )
}

test "a settlement on others keeps a withdrawal, and one that confirms changes nothing"
    with scenarios {
  expect_output(
    long_tape + file_of([
      "2025-04-01 dispute eel by Sera",
      "2025-04-01 dispute canoe by Sera",
      "2025-05-02 withdraw eel skul by Tari",
      "2025-06-01 settle eel on Lei Sera",
      "2025-06-01 settle canoe on Vira",
      "2025-06-15 permit eel skul by Lei",
    ]),
    "available register tape skul --on 2025-07-01",
    """
      tape (Songs) for skul on 2025-07-01
        For Hill, skul means: played in school
        For Bay, skul means: played in school

      0:00-30:00     closed: eel
      30:00-1:10:00  open

      Why passages are closed
        eel: Tari withdrew permission on 2025-05-02, and Sera inherits that

      Whom to ask
        Sera (by the church), about eel
      """,
  )
}

test "an heir keeps the shorter permission, and is asked again where permissions lapse"
    with scenarios {
  expect_output(
    long_tape + file_of([
      "2025-03-01 permit eel skul by Tari through 2025-06-30",
      "2025-04-01 succession eel from Tari to Lei",
      "2025-04-01 succession canoe from Vira to Vira Sera",
    ]),
    "available register tape skul --on 2025-07-01",
    """
      tape (Songs) for skul on 2025-07-01
        For Hill, skul means: played in school
        For Bay, skul means: played in school

      0:00-30:00     closed: eel
      30:00-1:10:00  closed: canoe

      Why passages are closed
        eel: the permission of Lei ran through 2025-06-30
        canoe: Sera hasn't given permission

      Whom to ask
        Lei (upper village), about eel
        Sera (by the church), about canoe
      """,
  )
}

test "a purpose that none of the recording's communities has is refused" with scenarios {
  with_register(long_tape, () => {
    expect run_command("available register tape film --on 2025-05-01")
      == CommandResult { exit_code: 1, stderr: "custodians: Hill has no such term as film\n" }
  })
}
