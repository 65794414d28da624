# Notes

## Rules that must always hold
1. Nothing of ours is used unless we agreed to that purpose. Where passages overlap, the custodians
   of each have agreed.
2. A passage is open for a use exactly when its own community accepts that use, it's open for every
   term accepted, and no withdrawal stands on a term that was left out. No `accept` or `decline`
   changes a custodian's wishes, or anything about another community's passages.
3. Our passage stays closed while its custodianship is vacant or disputed, and while we mourn or
   have closed it for a time.
4. Whoever had a place in a passage at any time on the day they died is mourned there, whatever the
   order of that day's lines. That includes a vacant place, and one that a succession or a settlement
   had taken by then, which doesn't fall vacant again. Each mourning term begins once, at the death's line.
5. What an earlier custodian restricted stays restricted until the new one chooses otherwise.
6. Every second of a recording is in exactly one stretch, open or closed.
7. A copy that's out is on the recall list exactly while it holds something that's closed for what it
   was lent for. So a copy of named passages is recalled whenever one of them is closed, and never for
   a stretch that's in no passage.
8. For everything that's closed there's somebody to ask, and it's never someone who has died or one
   side of a dispute.
9. No `withdraw`, `close` or `decline` is undone by that custodian's `permit`, a `reopen` or an `accept`
   from higher in the file.
10. A register that gives an answer ends with a line break.
11. Each of `check`'s lists has all that belongs there, and nothing else.
12. The examples in README.md work as shown, the library's in a program that adds it.

## Other rules that a user would notice

### Reading a register
- The mistake that's reported is the first line that can't be read, or else the earliest entry that can't
  have happened, or else the file's first no that's below a later-dated yes, with the first such
  yes, or else a missing final line break. So a line that was cut may be reported as one that can't be read.
- If the time zone isn't known, every command asks for `--on`, once the register is free of mistakes.
- A last line needs its line break even if it's a comment or only spaces. A file with nothing but a
  byte-order mark is empty.
- Lines end at LF or CR LF. Any other line break, such as CR alone, is a mistake, even in a comment
  or between quotes, since it could hide an entry.
- Names are compared exactly. Passages' names are unique across the whole register. A use can't have the
  name of another use or of a purpose, and the later line is the mistake, but it can have any other.
- A span includes its start and not its end, so passages that only meet don't overlap.
- `through` includes its last day, and a closure of N days counts its first.
- In a `lend` with `only`, the last four words are always `for PURPOSE to BORROWER`, so a passage may
  be named `for`, `to` or `only`.

### Custodians and closures
- One vacant place among a passage's custodians closes it. An heir whose own place in the passage is
  vacant has to have that one filled first.
- An heir who is already a custodian of the passage keeps the stricter of the two wishes on each
  purpose. Where the earlier custodian's permission is missing or has lapsed, the heir is asked again.
- During a dispute, the sitting custodians can still permit and withdraw, but a succession or a
  reopening is refused. One settlement answers all of the claimants.
- A settlement that confirms the sitting custodians, with no place vacant, changes nothing else. Any other
  ends all of the passage's permissions, and binds each custodian by every withdrawal that still stands.
- Where two withdrawals of one purpose come to one person, only one is shown: an heir's own, or after
  a settlement, that of the place that was listed first.
- A `close` never shortens a closure that's in force. A `reopen` is refused while a place is vacant, or if
  no closure of its term is in force.

### Purposes and uses
- A purpose is matched by its word. It can be asked about, or lent for, if any of the recording's
  communities has it, whichever passages a copy names. A passage whose own community lacks it is closed.
- An `accept` names at least one of its community's purposes, and a repeated one counts once.
- A term is left out if any earlier `accept` of that community gave it for that use, and the latest
  doesn't. That includes one from earlier on the same day, and one from before a `decline`.

### Answers
- Where a passage's community has declined a use, hasn't said, or lacks a plain purpose, that's the
  first reason, and any vacancy, dispute or closure follows. Then, and whenever a passage is vacant or
  disputed, only its community is asked, and no custodian's wishes are shown.
- Otherwise all of the custodians are asked during a closure, and at other times just those who have a
  reason. The recording's community is asked about a stretch that's in no passage.
- For a use, each custodian's reasons come together, in the order of the community's `purpose` lines.
- Lending something that's closed is accepted, and the copy goes straight on the recall list.
- A copy's label can be used again once it's returned. Recalls are listed oldest loan first, and
  those of one day by their labels.
- `check` counts the entries that aren't yet in effect with the rest. Only an entry's own date puts it on
  that list, and not a `through` date.
- `check` compares a purpose's meanings among all of a recording's communities, even for a copy that
  holds none of their passages. A copy whose label was used before is listed at its current `lend`.
