// What `recall` prints, for a whole recording, an excerpt or a copy of named passages.
import server/scenarios { run_command }
import ../main { expect_output, with_register }
import ../model_writing { file_of }
import ./registers { long_tape, sample_register, tape_with_pauses }

test "a withdrawal recalls the copy lent for that purpose, from that day on" with scenarios {
  expect_output(
    sample_register,
    "recall register --on 2025-09-19",
    "0 copies to recall on 2025-09-19, of 2 out",
  )
  expect_output(
    sample_register,
    "recall register --on 2025-09-20",
    """
      1 copy to recall on 2025-09-20, of 2 out

      Recall cd-7 from Island Radio
        It holds tape-14 0:30-15:00, lent for redio on 2025-06-10
        0:30-12:00   closed: eel-story
        12:00-15:00  open
        eel-story: Lei Moli withdrew permission on 2025-09-20
        Ask Lei Moli (upper village, beside the church), about eel-story
      """,
  )
}

test "recall is for today, so a permission can run out with no new entry" with scenarios {
  register = sample_register + "2026-09-01 permit yam-song skul by Tari through 2027-02-28\n"
  with_register(register, () => {
    expect run_command("recall register").stdout.starts_with("1 copy to recall on 2027-03-01,")
    expect run_command("recall register --on 2027-02-28").stdout.starts_with("0 copies")
  })
}

test "a pause recalls an excerpt, but not a copy of named songs" with scenarios {
  expect_output(
    tape_with_pauses + file_of([
      "2025-04-01 lend usb tape only eel yam canoe moon for lesson to School",
      "2025-04-01 lend cd tape 0:10-6:00 for lesson to College",
    ]),
    "recall register --on 2025-04-01",
    """
      1 copy to recall on 2025-04-01, of 2 out

      Recall cd from College
        It holds tape 0:10-6:00, lent for lesson on 2025-04-01
        0:10-3:00  open
        3:00-3:05  closed: in no passage
        3:05-6:00  open
        Ask Hill (the chiefs), about what's in no passage
      """,
  )
}

test "a song that was left off a copy doesn't recall it" with scenarios {
  expect_output(
    tape_with_pauses + file_of([
      "2025-04-01 lend usb tape only eel moon for skul to School",
      "2025-05-01 withdraw yam by Tari",
    ]),
    "recall register --on 2025-06-01",
    """
      0 copies to recall on 2025-06-01, of 1 out
      """,
  )
}

test "a recall names a copy's songs once each, and shows just their stretches" with scenarios {
  expect_output(
    tape_with_pauses + file_of([
      "2025-04-01 lend usb tape only canoe eel canoe for lesson to School",
      "2025-05-01 withdraw yam by Tari",
    ]),
    "recall register --on 2026-01-01",
    """
      1 copy to recall on 2026-01-01, of 1 out

      Recall usb from School
        It holds eel, canoe from tape, lent for lesson on 2025-04-01
        0:10-3:00  open
        6:05-9:00  closed: canoe
        canoe: for tijim, the permission of Vira ran through 2025-12-31
        Ask Vira (Friday boat), about canoe
      """,
  )
}

test "songs are named as declared and shown by position, and open ones that meet are joined"
    with scenarios {
  expect_output(
    tape_with_pauses + file_of([
      "2025-04-01 lend usb tape only canoe moon yam for lesson to School",
      "2025-04-01 lend cd tape only yam for skul to College",
      "2025-05-01 death Tari",
      "2025-05-20 return cd",
    ]),
    "recall register --on 2025-06-01",
    """
      1 copy to recall on 2025-06-01, of 1 out

      Recall usb from School
        It holds yam, moon, canoe from tape, lent for lesson on 2025-04-01
        3:05-6:00   closed: yam
        6:05-12:00  open
        yam: nobody has yet succeeded Tari
        yam: sori from 2025-05-01 through 2025-08-08 (songs rest)
        Ask Hill (the chiefs), about yam
      """,
  )
}

test "a copy that names a closed song goes straight on the recall list" with scenarios {
  expect_output(
    tape_with_pauses
      + file_of(["2025-04-01 lend usb tape only eel yam canoe moon for skul to School"]),
    "recall register --on 2025-04-01",
    """
      1 copy to recall on 2025-04-01, of 1 out

      Recall usb from School
        It holds eel, yam, moon, canoe from tape, lent for skul on 2025-04-01
        0:10-3:00   open
        3:05-6:00   open
        6:05-9:00   closed: canoe
        9:00-12:00  open
        canoe: Bay has no such term as skul
        Ask Bay (the fieldworker), about canoe
      """,
  )
}

test "a closed passage that a copy doesn't name recalls it for their shared seconds"
    with scenarios {
  expect_output(
    tape_with_pauses + file_of([
      "2025-04-01 lend usb tape only eel yam for skul to School",
      "passage z tape 2:59-3:05 Hill Sera",
    ]),
    "recall register --on 2026-01-13",
    """
      1 copy to recall on 2026-01-13, of 1 out

      Recall usb from School
        It holds eel, yam from tape, lent for skul on 2025-04-01
        0:10-2:59  open
        2:59-3:00  closed: z
        3:05-6:00  open
        z: Sera hasn't given permission
        Ask Sera (by the church), about z
      """,
  )
}

test "a copy holds its passages as now declared, so a split recalls it once its lend is corrected"
    with scenarios {
  shortened = tape_with_pauses.replace("eel tape 0:10-3:00", "eel tape 0:10-2:00")
  split = shortened + file_of([
    "2025-04-01 lend usb tape only eel yam for skul to School",
    "passage rite tape 2:00-3:00 Hill Sera",
    "2026-01-12 withdraw rite by Sera",
  ])
  expect_output(
    split,
    "recall register --on 2026-01-13",
    "0 copies to recall on 2026-01-13, of 1 out",
  )
  expect_output(
    split.replace("only eel yam", "only eel rite yam"),
    "recall register --on 2026-01-13",
    """
      1 copy to recall on 2026-01-13, of 1 out

      Recall usb from School
        It holds eel, yam, rite from tape, lent for skul on 2025-04-01
        0:10-2:00  open
        2:00-3:00  closed: rite
        3:05-6:00  open
        rite: Sera withdrew permission on 2026-01-12
        Ask Sera (by the church), about rite
      """,
  )
}

// Four excerpts go out, and a short closure of eel is entered during a longer one.
const lent_and_closed = long_tape + """
  2025-03-05 lend usb-2 tape 29:59-1:00:00 for skul to College
  2025-03-05 lend usb-10 tape 0:00-1:00 for skul to School
  2025-03-01 lend zip tape 10:00-20:00 for skul to "Island Library"
  2025-03-01 lend cd tape 30:00-1:10:00 for skul to Museum
  2025-04-01 close eel tabu
  2025-04-10 close eel tabu through 2025-04-12

  """

test "a closure recalls copies through its last day, by date of loan and then label"
    with scenarios {
  expect_output(
    lent_and_closed,
    "recall register --on 2025-04-30",
    """
      3 copies to recall on 2025-04-30, of 4 out

      Recall zip from Island Library
        It holds tape 10:00-20:00, lent for skul on 2025-03-01
        10:00-20:00  closed: eel
        eel: tabu from 2025-04-01 through 2025-04-30 (set apart)
        Ask Lei (upper village), about eel
        Ask Tari (the clinic), about eel

      Recall usb-10 from School
        It holds tape 0:00-1:00, lent for skul on 2025-03-05
        0:00-1:00  closed: eel
        eel: tabu from 2025-04-01 through 2025-04-30 (set apart)
        Ask Lei (upper village), about eel
        Ask Tari (the clinic), about eel

      Recall usb-2 from College
        It holds tape 29:59-1:00:00, lent for skul on 2025-03-05
        29:59-30:00    closed: eel
        30:00-1:00:00  open
        eel: tabu from 2025-04-01 through 2025-04-30 (set apart)
        Ask Lei (upper village), about eel
        Ask Tari (the clinic), about eel
      """,
  )
}

test "copies leave the list once a closure ends, in a file from a Windows editor too"
    with scenarios {
  expect_output(
    each(lent_and_closed, "\u{feff}" + lent_and_closed.replace("\n", "\r\n")),
    "recall register --on 2025-05-01",
    "0 copies to recall on 2025-05-01, of 4 out",
  )
}
