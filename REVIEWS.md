# Reviews
The owner has since decided gaps 1, 2, 3, 8, 9, 11, 13, 14 and 17 below. README.md has today's rules.

## 2027-01-07, at b41dc6c
**No bug found.**

### What was tried
- 3,000 random registers with every kind of entry and their days shuffled, against a new model written
  for this review. `recall` matched it line for line on each of 8 days, and so did the stretches,
  reasons and whom to ask of `available`. They had overlaps, two communities, a use, all three forms of
  `lend`, and passages named `for`, `to` and `only`.
- Malformed `lend ... only` lines, repeated entries, the first and last days of the calendar, and the
  longest recording and mourning that can be entered.
- CR LF, CR alone, a byte-order mark in mid-file, NULs, no-break spaces and Latin-1. A register that's
  empty, doubled, cut short, linked or piped in, a full disk, and four settings of the time zone.
- A new program that adds the library: the README's example, events with empty lists, and building a
  `History` by hand, which the compiler refuses.
- Size: 120,000 passages, 50,000 copies of named passages and 2,500 deaths take 6 seconds. One tape of
  20,000 passages takes 3. The slowest was one passage with 20,000 custodians, at 15, which no center has.

### For the owner to decide
Each of these follows README.md or NOTES.md, but could hurt a family. Unless it says otherwise, each
adds lines to the register below, and runs `recall --on 2026-01-13`.

    community Hill ask council permissions carry-on
    purpose Hill skul school
    purpose Hill redio radio
    mourning Hill sori mourning 100 days
    use lesson class
    person Lei home
    person Sera town
    person Kalo bay
    recording tape Hill 10:00 Songs
    passage eel tape 0:00-5:00 Hill Lei
    passage yam tape 5:05-10:00 Hill Kalo
    2025-01-01 permit eel skul by Lei
    2025-01-01 permit yam skul by Kalo
    2025-04-01 lend usb tape only eel yam for skul to School

1. **A year mistyped into the past hides a withdrawal.** With `2016-01-12 withdraw eel skul by Lei`,
   meant for 2026, the permission of 2025 replaces it. Nothing is recalled, and `check` says only that
   all is in order. Nor does it show a permission `through 2062-12-31`. Should `check` list an entry
   that's overridden by a line above it in the file?
2. **A permission agreed ahead of time undoes a later withdrawal.** Enter
   `2026-01-01 permit eel skul by Lei` in advance. She changes her mind, and staff add
   `2025-12-01 withdraw eel by Lei`. On New Year's Day `eel` opens again, and nothing is recalled.
3. **A file that's cut short is read as whole.** Ending it with
   `2025-04-01 permit eel skul by Lei through 2025-12-31` recalls `usb`. Cut before `through`, with no
   final line break, the permission has no end and nothing is recalled. An empty file has "0 copies to
   recall". Should a last line with no line break get a warning?
4. **A community can get round a time limit on a term.** Hill accepts `lesson` as `skul redio`, Lei
   permits `redio` only through 2025-03-31, and in May Hill accepts `lesson` as `skul`. A copy of `eel`
   lent for `lesson` isn't recalled. It's the same if she had withdrawn `redio`, and later permitted it
   for one day only.
5. **The loser of a dispute can lift the winner's withdrawal.** Lei withdraws `redio`, which Hill then
   leaves out of `lesson`. Her place passes to Sera, Lei disputes that, and Sera permits `redio` during
   the dispute. Once Lei wins and permits `skul`, `eel` is open for `lesson`, though she never took back
   her withdrawal. The owner settled this rule before there were uses, when a passage stayed closed anyway.
6. **Mourning can be missed or cut short.** `2026-01-11 succession eel from Lei to Sera` and
   `2026-01-12 death Lei` begin no mourning. One `reopen` ends the mourning for two people. The owner
   has settled both, and in both nothing reminds staff to enter a `close`.
7. **`#` in a name that isn't quoted drops the rest of the line.** A copy lent `to School #2` is recalled
   "from School". In a passage's list of custodians, `Lei #2` leaves out a person declared as `"#2"`, and
   the passage opens without them.
8. **Two communities' words are matched by spelling.** In the sample register, `usb-1` is lent to a school
   for `skul`, and isn't recalled on 2025-05-01. It holds Saltwater's song, and their `skul` means "taught
   by an elder, to our own children". Only `available` shows the meanings.
9. **A copy is recalled for a song that it doesn't name, if they overlap.** With
   `passage z tape 4:59-5:05 Hill Sera`, `usb` is recalled for that one second. The ticket says that it
   isn't recalled "for the tape's other songs". This is the open question in NOTES.md.
10. **A death can stop every answer.** With `2027-06-01 permit eel redio by Lei` entered ahead of time,
    `2026-01-12 death Lei` makes that line a mistake. There's no recall list until staff remove it. The
    message gives its line number.

## 2027-01-08, at da38f30
**No bug found.** This review looked where the one above didn't.

### What was tried
- 1,000 random registers, each compared with altered copies of itself. Answers stayed the same with odd
  names (keywords, dates, accents, one name for several kinds of thing), with entries mixed among the
  declarations, and with later entries dropped. `recall` always agreed with `available`. None of 8,954
  restrictions entered as late news opened anything.
- 11,634 slips of one keystroke in the sample register. None panicked. 15 opened something more, and
  each of those made a valid line: another number or date, or a comment.
- The given cases, wrong command lines, odd paths, UTF-16, a closed output, the command's own output
  as a register, and twelve more settings of the time zone.
- In a new program that adds the library: growing a catalog taken from a history, a refused
  declaration among good ones, the largest numbers, and days asked about out of order. The compiler
  refuses to let a caller change an `Archive` or a `History`, or write an impossible date or span.
- A national collection over 55 years, with 110 communities, 72,000 passages, 10,000 deaths and 30,000
  copies. `check` takes 9 seconds, and `recall` 18.
- Correcting a declaration after entries rely on it, which led to 11 and 12 below.

### For the owner to decide
These are new, and follow README.md or NOTES.md. Each changes the register of the review above. With
each, `check` says only that all is in order, and `recall --on 2026-01-13` recalls nothing.

11. **Correcting a passage changes what a copy is taken to hold.** After `usb` went out, staff learn that
    the end of `eel` is another family's. They shorten `eel` to `0:00-3:00`, and add
    `passage rite tape 3:00-5:00 Hill Sera` and `2026-01-12 withdraw rite by Sera`. The school still has
    those two minutes. A copy lent as `0:00-5:00` is recalled. Should README.md tell staff to add the new
    passage to each `lend` that names the old one?
12. **Changing a community's terms widens consent that was already given.** With `permissions lapse` and
    `2025-06-01 succession eel from Lei to Sera`, `usb` is recalled. If Hill later chooses `carry-on`,
    editing that word opens `eel`, though Sera was never asked. Likewise, editing the meaning of `skul`
    to "school, and its website" keeps every permission for it.
13. **A death under a second spelling closes nothing.** Add `person lei home` and `2026-01-12 death lei`.
    Staff could come to that by doing as "there's no person named" suggests. Lei stays the custodian,
    and isn't mourned. Should `check` list a death that reaches no passage?
14. **A `reopen` lifts a closure that its custodians didn't know of.** Add `closure Hill tabu apart`,
    `2025-05-01 close eel tabu` and, ahead of time, `2026-01-01 reopen eel tabu by Lei`. Then
    `2025-11-20 close eel tabu through 2030-01-01` ends on New Year's Day. This is 2, for closures.
15. **The loser of a dispute can lift the winner's closure.** `eel` is closed for `tabu` with no end.
    Lei's place passes to Sera, who reopens it. Lei disputes, wins and permits `skul`, and the `tabu`
    is gone. The owner has settled this for withdrawals, but not for closures or mourning.
16. **A passage keeps its first community, whoever wins it.** Vira, of Bay, disputes `eel`. The one to
    ask is Hill's council, which may be the other side. She wins, permits `skul`, dies on 2025-07-01,
    and is succeeded. She's mourned for Hill's 100 days and not Bay's 365, and her permission carries
    on, though Bay's lapse. No entry moves a passage to another community.
17. **An entry added to a file with no final line break can vanish.** If the last line is
    `# visited Lei`, then `echo '2026-01-12 withdraw eel by Lei' >> FILE` becomes part of the comment.
    The warning that 3 asks about would have shown the risk beforehand.
