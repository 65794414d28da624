# Reviews

## 2027-01-07, at b41dc6c
**No bug found.**

### What was tried
- 3,000 random registers with every kind of entry and their days shuffled, against a new model written
  for this review. `recall` matched it line for line on each of 8 days, and so did the stretches,
  reasons and whom to ask of `available`. They had overlaps, two communities, a use, all three forms of
  `lend`, and passages named `for`, `to` and `only`.
- Malformed `lend ... only` lines, repeated entries, the first and last days of the calendar, and the
  longest recording and mourning that can be entered.
- CR LF, CR alone, a byte-order mark in mid-file, NULs, no-break spaces and Latin-1. A register that's
  empty, doubled, cut short, linked or piped in, a full disk, and four settings of the time zone.
- A new program that adds the library: the README's example, events with empty lists, and building a
  `History` by hand, which the compiler refuses.
- Size: 120,000 passages, 50,000 copies of named passages and 2,500 deaths take 6 seconds. One tape of
  20,000 passages takes 3. The slowest was one passage with 20,000 custodians, at 15, which no center has.

### For the owner to decide
Each of these follows README.md or NOTES.md, but could hurt a family. Unless it says otherwise, each
adds lines to the register below, and runs `recall --on 2026-01-13`.

    community Hill ask council permissions carry-on
    purpose Hill skul school
    purpose Hill redio radio
    mourning Hill sori mourning 100 days
    use lesson class
    person Lei home
    person Sera town
    person Kalo bay
    recording tape Hill 10:00 Songs
    passage eel tape 0:00-5:00 Hill Lei
    passage yam tape 5:05-10:00 Hill Kalo
    2025-01-01 permit eel skul by Lei
    2025-01-01 permit yam skul by Kalo
    2025-04-01 lend usb tape only eel yam for skul to School

1. **A year mistyped into the past hides a withdrawal.** With `2016-01-12 withdraw eel skul by Lei`,
   meant for 2026, the permission of 2025 replaces it. Nothing is recalled, and `check` says only that
   all is in order. Nor does it show a permission `through 2062-12-31`. Should `check` list an entry
   that's overridden by a line above it in the file?
2. **A permission agreed ahead of time undoes a later withdrawal.** Enter
   `2026-01-01 permit eel skul by Lei` in advance. She changes her mind, and staff add
   `2025-12-01 withdraw eel by Lei`. On New Year's Day `eel` opens again, and nothing is recalled.
3. **A file that's cut short is read as whole.** Ending it with
   `2025-04-01 permit eel skul by Lei through 2025-12-31` recalls `usb`. Cut before `through`, with no
   final line break, the permission has no end and nothing is recalled. An empty file has "0 copies to
   recall". Should a last line with no line break get a warning?
4. **A community can get round a time limit on a term.** Hill accepts `lesson` as `skul redio`, Lei
   permits `redio` only through 2025-03-31, and in May Hill accepts `lesson` as `skul`. A copy of `eel`
   lent for `lesson` isn't recalled. It's the same if she had withdrawn `redio`, and later permitted it
   for one day only.
5. **The loser of a dispute can lift the winner's withdrawal.** Lei withdraws `redio`, which Hill then
   leaves out of `lesson`. Her place passes to Sera, Lei disputes that, and Sera permits `redio` during
   the dispute. Once Lei wins and permits `skul`, `eel` is open for `lesson`, though she never took back
   her withdrawal. The owner settled this rule before there were uses, when a passage stayed closed anyway.
6. **Mourning can be missed or cut short.** `2026-01-11 succession eel from Lei to Sera` and
   `2026-01-12 death Lei` begin no mourning. One `reopen` ends the mourning for two people. The owner
   has settled both, and in both nothing reminds staff to enter a `close`.
7. **`#` in a name that isn't quoted drops the rest of the line.** A copy lent `to School #2` is recalled
   "from School". In a passage's list of custodians, `Lei #2` leaves out a person declared as `"#2"`, and
   the passage opens without them.
8. **Two communities' words are matched by spelling.** In the sample register, `usb-1` is lent to a school
   for `skul`, and isn't recalled on 2025-05-01. It holds Saltwater's song, and their `skul` means "taught
   by an elder, to our own children". Only `available` shows the meanings.
9. **A copy is recalled for a song that it doesn't name, if they overlap.** With
   `passage z tape 4:59-5:05 Hill Sera`, `usb` is recalled for that one second. The ticket says that it
   isn't recalled "for the tape's other songs". This is the open question in NOTES.md.
10. **A death can stop every answer.** With `2027-06-01 permit eel redio by Lei` entered ahead of time,
    `2026-01-12 death Lei` makes that line a mistake. There's no recall list until staff remove it. The
    message gives its line number.
