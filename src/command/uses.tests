// Questions about a use, and the `uses` command.
import server/scenarios
import ../main { expect_output }
import ../model_writing { file_of }
import ./registers { lent_tape, sample_register, tape_with_overlap }

test "the sample's use counts as a different term in each community" with scenarios {
  expect_output(
    sample_register,
    "available register tape-14 lesson --on 2025-08-01",
    """
      tape-14 (An evening of stories and songs) for lesson on 2025-08-01
        lesson means: played to a class
        For Highlands, lesson counts as skul: played to children in school
        For Saltwater, lesson counts as tijim: played in a classroom, in any village

      0:00-0:30    closed: in no passage
      0:30-15:00   open
      15:00-20:00  closed: canoe-song

      Why passages are closed
        canoe-song: for tijim, Vira hasn't given permission

      Whom to ask
        Vira (by the Friday boat), about canoe-song
        Highlands (the council of chiefs, at the nakamal), about what's in no passage
      """,
  )
}

test "an overlap opens for a use that each community accepts in its own word" with scenarios {
  expect_output(
    tape_with_overlap
      + file_of(["2025-03-01 accept Hill lesson as skul", "2025-03-01 accept Bay lesson as tijim"]),
    "available register tape lesson --on 2025-03-01",
    """
      tape (Songs) for lesson on 2025-03-01
        lesson means: played to a class
        For Hill, lesson counts as skul: played in school
        For Bay, lesson counts as tijim: taught to children

      0:00-10:00  open
      """,
  )
}

test "each custodian's reasons for a use name their terms, and an accept waits for its day"
    with scenarios {
  expect_output(
    tape_with_overlap + file_of([
      "2025-03-01 accept Hill lesson as kopi skul kopi",
      "2025-04-01 withdraw eel skul by Tari",
      "2025-04-01 permit eel kopi by Lei through 2025-12-31",
      "2026-01-02 accept Bay lesson as tijim",
    ]),
    "available register tape lesson --on 2026-01-01",
    """
      tape (Songs) for lesson on 2026-01-01
        lesson means: played to a class
        For Hill, lesson counts as skul: played in school
        For Hill, lesson counts as kopi: kept by the listener
        Bay hasn't said what lesson counts as

      0:00-5:00   closed: eel
      5:00-6:00   closed: eel, canoe
      6:00-10:00  closed: canoe

      Why passages are closed
        eel: for kopi, the permission of Lei ran through 2025-12-31
        eel: for skul, Tari withdrew permission on 2025-04-01
        eel: for kopi, Tari hasn't given permission
        canoe: Bay hasn't said what lesson counts as

      Whom to ask
        Lei (upper village), about eel
        Tari (the clinic), about eel
        Bay (the fieldworker), about canoe
      """,
  )
}

test "a decline recalls the copies that hold that community's passages" with scenarios {
  expect_output(
    tape_with_overlap + file_of([
      "2025-03-01 accept Hill lesson as skul",
      "2025-03-01 accept Bay lesson as tijim",
      "2025-04-01 lend usb tape for lesson to School",
      "2025-04-01 lend cd tape 0:00-5:00 for lesson to College",
      "2026-01-20 close canoe tabu",
      "2026-02-01 decline Bay lesson",
    ]),
    "recall register --on 2026-02-01",
    """
      1 copy to recall on 2026-02-01, of 2 out

      Recall usb from School
        It holds tape 0:00-10:00, lent for lesson on 2025-04-01
        0:00-5:00   open
        5:00-10:00  closed: canoe
        canoe: Bay declined lesson on 2026-02-01
        canoe: tabu from 2026-01-20 until it's lifted (set apart)
        Ask Bay (the fieldworker), about canoe
      """,
  )
}

test "an inherited withdrawal of a left-out term closes a passage, even after a decline"
    with scenarios {
  expect_output(
    tape_with_overlap + file_of([
      "2025-03-01 accept Bay lesson as tijim",
      "2025-03-01 accept Hill lesson as redio kopi",
      "2025-05-01 withdraw eel redio by Lei",
      "2025-06-01 succession eel from Lei to Sera",
      "2025-07-01 decline Hill lesson",
      "2025-08-01 accept Hill lesson as skul",
    ]),
    "available register tape lesson --on 2026-03-01",
    """
      tape (Songs) for lesson on 2026-03-01
        lesson means: played to a class
        For Hill, lesson counts as skul: played in school
        For Hill, lesson once counted as redio: on the radio
        For Hill, lesson once counted as kopi: kept by the listener
        For Bay, lesson counts as tijim: taught to children

      0:00-6:00   closed: eel
      6:00-10:00  open

      Why passages are closed
        eel: for redio, Lei withdrew permission on 2025-05-01, and Sera inherits that

      Whom to ask
        Sera (by the church), about eel
      """,
  )
}

test "a permission lifts the withdrawal of a left-out term, even once it has run out"
    with scenarios {
  expect_output(
    tape_with_overlap + file_of([
      "2025-03-01 accept Bay lesson as tijim",
      "2025-03-01 accept Hill lesson as redio skul",
      "2025-05-01 withdraw eel redio by Lei",
      "2025-08-01 accept Hill lesson as skul",
      "2025-09-01 permit eel redio by Lei through 2025-09-30",
    ]),
    "available register tape lesson --on 2026-03-01",
    """
      tape (Songs) for lesson on 2026-03-01
        lesson means: played to a class
        For Hill, lesson counts as skul: played in school
        For Hill, lesson once counted as redio: on the radio
        For Bay, lesson counts as tijim: taught to children

      0:00-10:00  open
      """,
  )
}

test "a use can be asked about on a recording whose communities haven't heard of it"
    with scenarios {
  expect_output(
    tape_with_overlap
      + file_of(["community Cove ask pastor permissions lapse", "recording reel Cove 1:00 Talk"]),
    "available register reel lesson --on 2026-03-01",
    """
      reel (Talk) for lesson on 2026-03-01
        lesson means: played to a class
        Cove hasn't said what lesson counts as

      0:00-1:00  closed: in no passage

      Whom to ask
        Cove (pastor), about what's in no passage
      """,
  )
}

test "uses shows what each community has said by that day" with scenarios {
  expect_output(
    tape_with_overlap + file_of([
      "use archive \"sent abroad\"",
      "community Cove ask \"the pastor\" permissions lapse",
      "2025-03-01 accept Hill lesson as skul",
      "2025-02-10 accept Hill lesson as redio",
      "2025-03-01 accept Bay lesson as tijim",
      "2026-02-01 decline Bay lesson",
      "2026-02-01 decline Cove archive",
      "2026-03-02 accept Hill archive as kopi",
    ]),
    "uses register --on 2026-03-01",
    """
      Uses on 2026-03-01

      lesson means: played to a class
        For Hill, lesson counts as skul: played in school
        For Hill, lesson once counted as redio: on the radio
        Bay declined lesson on 2026-02-01
        Cove hasn't said what lesson counts as

      archive means: sent abroad
        Hill hasn't said what archive counts as
        Bay hasn't said what archive counts as
        Cove declined archive on 2026-02-01
      """,
  )
}

test "uses is for today unless a day is given, and a register needn't have any" with scenarios {
  register = lent_tape.replace("use lesson \"played to a class\"\n", "")
  expect_output(register, "uses register", "Uses on 2027-03-01")
}
