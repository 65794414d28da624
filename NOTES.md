# Notes

## Open questions about the spec
None.

## Rules that must always hold
1. Nothing of ours is used unless we agreed to that purpose. Where passages overlap, the custodians
   of each have agreed.
2. Our passage stays closed while its custodianship is vacant or disputed, and while we mourn or
   have closed it for a time.
3. What an earlier custodian restricted stays restricted until the new one chooses otherwise.
4. Every second of a recording is in exactly one stretch, open or closed.
5. Every copy that's out and holds something closed is on the recall list, and no other copy is.
6. For everything that's closed there's somebody to ask, and it's never someone who has died or one
   side of a dispute.
7. Whoever had a place in a passage on the day they died is mourned there, whatever the order of that
   day's lines.
8. Each of `check`'s lists has all that belongs there, and nothing else. So "Not yet in effect" has
   every entry that's dated after the day, and no other.
9. The example in README.md works, as shown, in a program that adds the library.
10. A passage is open for a use exactly when its own community accepts that use, it's open for every
    term accepted, and no withdrawal stands on a term that was left out.
11. No `accept` or `decline` changes a custodian's wishes, or anything about another community's
    passages.
12. A copy of named passages that's out is recalled whenever one of them is closed for what it was
    lent for.
13. A stretch that's in no passage never puts such a copy on the recall list.
14. No `withdraw`, `close` or `decline` is undone by that custodian's `permit`, a `reopen` or an `accept`
    from higher in the file.
15. A register that gives an answer ends with a line break.

## Other rules that a user would notice
- An entry takes effect on its own date, and `through` includes its last day. A closure of N days
  counts its first day. Entries of one day take effect in the order of their lines.
- An entry that's dated in the future is accepted, and waits for its day. `check` counts it, and lists
  it in the order of the file. Only its own date matters there, and not a `through` date.
- If the time zone isn't known, every command asks for `--on`. A mistake is still reported first.
- A span includes its start and not its end, so passages that only meet don't overlap.
- One mistake anywhere in the register stops every answer, since the line might be a withdrawal.
- The mistake that's reported is the first line that can't be read, or else the earliest entry that can't
  have happened, or else the file's first no that's below a later-dated yes, with the first such
  yes, or else a missing final line break. So a line that was cut may be reported as one that can't be read.
- A last line needs its line break even if it's a comment or only spaces. A file with nothing but a
  byte-order mark is empty.
- Lines end at LF or CR LF. Any other line break, such as CR alone, is a mistake, even in a comment
  or between quotes, since it could hide an entry.
- Names are compared exactly. Passages' names are unique across the whole register.
- Declarations have no date, so editing a community's terms changes the answers for past days too.
- A purpose is matched by its word. If a passage's community has no such term, it's closed for it.
- `check` compares a purpose's meanings among all of a recording's communities, even for a copy that
  holds none of their passages. A copy whose label was used before is listed at its current `lend`.
- A use can't have the name of another use or of any community's purpose, and the later line is the
  mistake. It can have the name of anything else, such as a closure.
- An `accept` names at least one of its community's purposes, and a repeated one counts once. A
  `permit` or a `withdraw` that names a use is refused like any other term that the community lacks.
- Any declared use can be asked about, or lent for, on any recording.
- A term is left out if any earlier `accept` of that community gave it for that use, and the latest
  doesn't. That includes one from earlier on the same day, and one from before a `decline`.
- A left-out term needs no permission. A `permit` of it lifts its withdrawal, even once it has run out.
- Where a passage's community has declined a use, hasn't said, or lacks a plain purpose, that's the
  first reason. Any vacancy, dispute or closure follows, no wishes are shown, and only the community
  is asked.
- For a use, a reason about a wish names its term. Each custodian's reasons come together, in the
  order of the community's `purpose` lines.
- All of a passage's custodians have to agree, and one vacant place among them closes it.
- A stretch that's in no passage is closed.
- Each community says whether permissions carry on to a successor, or lapse.
- An heir who is already a custodian of the passage keeps the stricter of the two wishes on each
  purpose. Where the earlier custodian's permission is missing or has lapsed, the heir is asked again.
- An heir whose own place in the passage is vacant has to have that one filled first.
- During a dispute, the sitting custodians can still permit and withdraw, but a succession or a
  reopening is refused. One settlement answers all of the claimants.
- A settlement that confirms the sitting custodians changes nothing else. Any other ends all of the
  passage's permissions, and binds each custodian by every withdrawal.
- A withdrawal that a custodian lifted doesn't come back if they lose a dispute, even if they lifted
  it during the dispute.
- Where two withdrawals of one purpose come to one person, only one is shown: an heir's own, or after
  a settlement, that of the place that was listed first.
- Mourning begins wherever the person had a place, vacant or not, at any time on the date of their
  death, even one that a succession or a settlement had taken by then. Each term begins once, at the
  death's line, and a place that was already passed on doesn't fall vacant. For a passage that they
  lost on an earlier date, staff enter a `close`.
- A `close` names no custodian, and never shortens a closure that's in force. A `reopen` lifts every
  closure of that term, even the mourning for a second person, and is refused if none is in force.
- While a passage is vacant or disputed, its community is the one to ask, and custodians' wishes
  aren't shown. Otherwise, if the community has the purpose or accepts the use, all of the custodians
  are asked during a closure, and at other times just those who have a reason.
- Lending something that's closed is accepted, and the copy goes straight on the recall list. So a
  copy of a whole recording is recalled if any of it is in no passage.
- A copy of named passages can be lent for any purpose that its whole recording can, even one that
  the community of each named passage lacks.
- In a `lend` with `only`, the last four words are always `for PURPOSE to BORROWER`, so a passage may
  be named `for`, `to` or `only`.
- A temporary closure recalls a copy while it lasts. If the copy is still out when its stretch opens
  again, it leaves the list.
- A copy's label can be used again once it's returned. Recalls are listed oldest loan first, and
  those of one day by their labels.
