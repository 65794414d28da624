// A mistake in the register stops every command. register.tests has the message for each kind.
import server/scenarios { CommandResult, run_command }
import ../main { expect_output, with_register }
import ../model_writing { file_of }
import ./registers { lent_tape, long_tape, sample_register, tape_with_overlap, tape_with_pauses }

// No command answers, even for a day before the mistake.
fn expect_mistake(register: Str, message: Str) {
  with_register(register, () => {
    for command in [
      "check register",
      "available register tape skul",
      "recall register",
      "uses register",
    ] {
      for day in ["2025-01-01", "2026-03-01"] {
        expect run_command("{command} --on {day}")
          == CommandResult { exit_code: 1, stderr: "custodians: {message}\n" }
      }
    }
  })
}

test "a mistake in the register stops every answer, even one for an earlier day" with scenarios {
  with_register(sample_register + "2026-09-01 withdraw yam-song by Kalo\n", () => {
    stderr = "custodians: line 41: Kalo isn't a custodian of this passage on that day\n"
    for arguments in ["check register", "available register tape-14 skul --on 2025-06-01"] {
      expect run_command(arguments) == CommandResult { exit_code: 1, stderr }
    }
  })
}

test "a mistake in an entry that's waiting is still a mistake" with scenarios {
  expect_mistake(
    lent_tape + "2062-01-12 withdraw eel skul by Sera\n",
    "line 21: Sera isn't a custodian of this passage on that day",
  )
}

test "an accept in another community's term stops every answer" with scenarios {
  expect_mistake(
    tape_with_overlap
      + file_of(["2025-03-01 accept Hill lesson as skul", "2025-03-01 accept Bay lesson as skul"]),
    "line 22: Bay has no such term as skul",
  )
}

test "it's a mistake to lend no song, or one from another recording" with scenarios {
  (songs, reason) =
    each(("eel rat", "rat isn't a passage of tape"), ("", "at least one passage has to be named"))
  entry = "2025-04-01 lend usb tape only {songs} for skul to School\n"
  expect_mistake(tape_with_pauses + entry, "line 28: {reason}")
}

test "it's a mistake for one of two custodians to reopen a passage" with scenarios {
  expect_mistake(
    long_tape + file_of(["2025-04-01 close eel tabu", "2025-04-10 reopen eel tabu by Lei"]),
    "line 23: a closure is lifted only by all of the passage's custodians, with no vacancy or dispute",
  )
}

test "a date that can't be read is reported before an impossible entry above it" with scenarios {
  expect_mistake(
    long_tape + file_of([
      "2025-05-01 succession eel from Lei to Sera",
      "2025-04-01 dispute eel by Vira",
      "2025-02-30 step-down canoe by Vira",
    ]),
    "line 24: 2025-02-30 isn't a date like 2026-03-01",
  )
}

fn expect_clash(register: Str, line: Int, above: Int) {
  expect_mistake(
    register,
    "line {line}: line {above} is above it but dated later, and could undo it. "
      + "Correct a date, remove what's no longer meant, or put the two in date order",
  )
}

test "a permission agreed ahead of time doesn't undo a withdrawal that was entered since"
    with scenarios {
  expect_clash(
    lent_tape + file_of([
      "2026-01-01 permit eel skul by Lei",
      "2025-06-01 permit yam redio by Lei",
      "2025-12-01 withdraw eel by Lei",
    ]),
    line: 23,
    above: 21,
  )
}

test "an old permission doesn't undo a withdrawal whose year was mistyped" with scenarios {
  expect_clash(lent_tape + file_of(["2016-01-12 withdraw yam skul by Lei"]), line: 21, above: 19)
}

test "a reopen doesn't undo a close below it, and the first of two clashes is reported"
    with scenarios {
  expect_clash(
    lent_tape + file_of([
      "2025-05-01 close eel tabu through 2026-12-31",
      "2026-01-01 reopen eel tabu by Lei",
      "2025-11-20 close eel tabu through 2030-01-01",
      "2016-01-12 withdraw yam skul by Lei",
    ]),
    line: 23,
    above: 22,
  )
}

test "an accept doesn't undo a decline below it" with scenarios {
  expect_clash(
    lent_tape
      + file_of(["2026-01-01 accept Hill lesson as skul", "2025-12-01 decline Hill lesson"]),
    line: 22,
    above: 21,
  )
}

test "late news that no yes above it could undo goes anywhere" with scenarios {
  expect_output(
    tape_with_pauses + file_of([
      "2025-04-01 lend usb tape only eel yam for skul to School",
      "2026-01-01 permit eel redio by Lei",
      "2025-12-01 withdraw eel skul by Lei",
      "2025-07-01 succession yam from Tari to Tari Sera",
      "2025-08-01 withdraw yam skul by Sera",
      "2026-01-05 permit yam skul by Sera",
      "2025-12-05 permit yam skul by Tari",
      "2025-12-05 withdraw yam skul by Tari",
    ]),
    "recall register --on 2026-01-13",
    """
      1 copy to recall on 2026-01-13, of 1 out

      Recall usb from School
        It holds eel, yam from tape, lent for skul on 2025-04-01
        0:10-3:00  closed: eel
        3:05-6:00  closed: yam
        eel: Lei withdrew permission on 2025-12-01
        yam: Tari withdrew permission on 2025-12-05
        Ask Lei (upper village), about eel
        Ask Tari (the clinic), about yam
      """,
  )
}

const may_be_cut = "the file may be cut short. If it's whole, end it with a line break, by pressing Enter after this line"

test "a permission that was cut before its last day isn't read as endless" with scenarios {
  expect_mistake(lent_tape + "2025-04-01 permit eel skul by Lei", "line 21: {may_be_cut}")
}

test "an empty file is a mistake, with or without a byte-order mark" with scenarios {
  expect_mistake(each("", "\u{feff}"), "line 1: {may_be_cut}")
}

test "a last line needs its line break, even if it's a comment or a space" with scenarios {
  expect_mistake(lent_tape + each("# visited Lei", " "), "line 21: {may_be_cut}")
}
