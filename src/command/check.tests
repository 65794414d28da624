// What `check` prints for a register that has no mistake.
import random
import server/scenarios { run_command }
import ../main { expect_output, with_register }
import ../model { date }
import ../model_draws { shuffled_register }
import ../model_pages { ambiguous_loans, deaths_without_place, not_yet_in_effect }
import ../model_writing { file_of }
import ./registers { lent_tape, sample_register, tape_with_overlap, tape_with_pauses }

test "check counts what's in the register, and lists the copy lent for skul" with scenarios {
  expect_output(
    sample_register,
    "check register",
    """
      The register is in order: 1 recording, 3 passages and 15 entries.

      Copies out for a word with different meanings
        line 31: usb-1, lent for skul
      """,
  )
}

test "check shows a withdrawal whose year was mistyped" with scenarios {
  expect_output(
    lent_tape + file_of(["2062-01-12 withdraw eel skul by Lei"]),
    "check register",
    """
      The register is in order: 1 recording, 2 passages and 4 entries.

      Not yet in effect on 2027-03-01
        line 21: withdraw, dated 2062-01-12
      """,
  )
}

test "check lists the entries after a given day, in the order of the file" with scenarios {
  expect_output(
    lent_tape + file_of([
      "2062-01-12 withdraw eel skul by Lei",
      "",
      "# Agreed ahead of time",
      "2026-03-02 close yam sori",
      "2026-03-01 return usb",
    ]),
    "check register --on 2026-03-01",
    """
      The register is in order: 1 recording, 2 passages and 6 entries.

      Not yet in effect on 2026-03-01
        line 21: withdraw, dated 2062-01-12
        line 24: close, dated 2026-03-02
      """,
  )
}

test "check doesn't list an entry of that very day as waiting, whenever it ends" with scenarios {
  expect_output(
    lent_tape
      + file_of([each("2026-03-01 return usb", "2026-03-01 close yam sori through 2062-01-01")]),
    "check register --on 2026-03-01",
    "The register is in order: 1 recording, 2 passages and 4 entries.",
  )
}

test "check lists each death of someone who had no place that day" with scenarios {
  expect_output(
    lent_tape + file_of([
      "person lei home",
      "person Kalo bay",
      "person Noa store",
      "2026-01-12 death lei",
      "2025-05-01 succession yam from Lei to Kalo",
      "2025-06-01 succession yam from Kalo to Tari",
      "2025-06-02 death Kalo",
      "2025-07-01 succession yam from Tari to Vira",
      "2025-07-01 death Tari",
      "2025-08-01 step-down yam by Vira",
      "2025-09-01 death Vira",
      "2026-01-14 death Noa",
    ]),
    "check register --on 2026-01-13",
    """
      The register is in order: 1 recording, 2 passages and 12 entries.

      Not yet in effect on 2026-01-13
        line 32: death, dated 2026-01-14

      Deaths that reached no passage
        line 24: lei, dated 2026-01-12
        line 27: Kalo, dated 2025-06-02
      """,
  )
}

test "check lists a claimant's death, but not a custodian's whose community doesn't mourn"
    with scenarios {
  expect_output(
    tape_with_overlap + file_of([
      "2025-06-01 dispute eel by Sera",
      "2026-01-13 death Vira",
      "2026-01-13 death Sera",
    ]),
    "check register --on 2026-01-13",
    """
      The register is in order: 1 recording, 2 passages and 6 entries.

      Deaths that reached no passage
        line 23: Sera, dated 2026-01-13
      """,
  )
}

test "check lists each copy that's out for a word with different meanings" with scenarios {
  expect_output(
    tape_with_pauses + file_of([
      "2025-04-01 lend usb tape only eel yam for skul to School",
      "purpose Bay skul \"taught by an elder\"",
      "purpose Bay redio \"on the radio\"",
      "2025-05-01 lend cd tape for skul to College",
      "2025-06-01 return cd",
      "2025-03-01 lend card tape 5:00-7:00 for skul to Library",
      "2025-07-01 lend cd tape for redio to Radio",
      "2025-07-01 lend dvd tape for lesson to College",
      "2025-07-01 lend disk reel for skul to College",
      "2026-02-01 return card",
      "2025-10-01 death Sera",
    ]),
    "check register --on 2026-01-13",
    """
      The register is in order: 2 recordings, 5 passages and 15 entries.

      Not yet in effect on 2026-01-13
        line 37: return, dated 2026-02-01

      Deaths that reached no passage
        line 38: Sera, dated 2025-10-01

      Copies out for a word with different meanings
        line 28: usb, lent for skul
        line 33: card, lent for skul
      """,
  )
}

test "check lists a label that was used again once, at the line of the loan that's out"
    with scenarios {
  expect_output(
    lent_tape + file_of([
      "purpose Bay skul \"Played in school\"",
      "passage canoe tape 5:00-5:05 Bay",
      "2025-04-01 return usb",
      "2025-04-01 lend usb tape for skul to College",
      "2025-02-01 lend usb tape for skul to College",
      "2025-03-01 return usb",
    ]),
    "check register --on 2026-01-13",
    """
      The register is in order: 1 recording, 3 passages and 7 entries.

      Copies out for a word with different meanings
        line 24: usb, lent for skul
      """,
  )
}

fn listed(heading: Str, items: [Text]) -> Text {
  if items.is_empty() { return "" }
  "\n{heading}\n" + items.map(item => "  {item}\n").join("")
}

test "each of check's lists has all that belongs there, and nothing else" (seed: u64)
    with scenarios {
  var rng = random.new(seed)
  register = shuffled_register(edit rng)
  day = date(rng.below(27))
  lists = listed("Not yet in effect on {day}", not_yet_in_effect(register, day))
    + listed("Deaths that reached no passage", deaths_without_place(register, day))
    + listed("Copies out for a word with different meanings", ambiguous_loans(register, day))
  with_register(file_of(register.lines), () => {
    checked = run_command("check register --on {day}")
    expect checked.exit_code == 0
    expect checked.stdout.cut('\n').1 == lists
  })
}
