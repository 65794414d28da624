# Custodians of Recorded Knowledge

A library, and a small command, for a cultural center whose recordings belong to families. Staff
keep a *register*: a text file of each community's terms, the custodians of each passage, and what
has happened since. From it, for any day, the program says which stretches of a recording are open
for a purpose or a use, whom to ask about the rest, and which copies to recall. It never changes the
register.

## Running it
`stet build` writes the command to tmp/main. These use the [sample register](sample/register.txt):

    tmp/main check sample/register.txt
    tmp/main recall sample/register.txt --on 2026-01-12
    tmp/main available sample/register.txt tape-14 skul --on 2026-03-01

The last one prints:

    tape-14 (An evening of stories and songs) for skul on 2026-03-01
      For Highlands, skul means: played to children in school
      For Saltwater, skul means: taught by an elder, to our own children

    0:00-0:30    closed: in no passage
    0:30-12:00   closed: eel-story
    12:00-20:00  open

    Why passages are closed
      eel-story: sori from 2026-01-12 through 2026-04-21 (a custodian's songs rest after their death)

    Whom to ask
      Sera Moli (phone 555 0142), about eel-story
      Highlands (the council of chiefs, at the nakamal), about what's in no passage

`check` looks for mistakes, and then lists the lines that are worth a second look. With
`--on 2026-05-01`:

    The register is in order: 1 recording, 3 passages and 15 entries.

    Not yet in effect on 2026-05-01
      line 39: dispute, dated 2026-05-04
      line 40: settle, dated 2026-08-17

    Copies out for a word with different meanings
      line 31: usb-1, lent for skul

Each list is in the order of the file, and is left out if it's empty. Read them all, since nothing else
warns of these:
- **Not yet in effect** has the entries that are dated after the day. A withdrawal with a mistyped year
  closes nothing until that year.
- **Deaths that reached no passage** has each death, up to and including the day, of someone who had no
  place, even a vacant one, at any time on its date. It closed nothing. If the name is a second spelling
  of a custodian's, correct it. If they had passed a place on earlier and should be mourned there, enter a
  `close`.
- **Copies out for a word with different meanings** has each copy that's out for a purpose whose meaning
  isn't exactly the same for all of its recording's communities that have it, as `available` shows them.
  Saltwater's yes to `skul` isn't a yes to a school, yet it keeps `usb-1` off the recall list. Lend for a
  [use](#uses) instead, so that each community says what it counts as.

Without `--on`, the day is today, in local time. The exit code is 0 for any answer, open or closed,
1 for a mistake in the register or an unknown recording, purpose or use, 2 for a wrong command line
or a file that can't be read, and 3 if the answer couldn't be written.

## Uses
A *purpose* is one community's own word. Where communities have different words for the same thing,
name a *use*, and enter which of its own purposes each community says that it counts as:

    use lesson "played to a class"
    2025-07-07 accept Highlands lesson as skul
    2025-07-21 accept Saltwater lesson as tijim

`available` and `lend` take a use in place of a purpose, for any recording. Custodians still permit
and withdraw only in their own terms. So `available sample/register.txt tape-14 lesson --on 2025-08-01`
gives this reason:

    canoe-song: for tijim, Vira hasn't given permission

A passage follows its own community's latest word. It has to be open for every term in that `accept`,
and it's closed after a `decline`, or before any word. A term that an earlier `accept` gave, and the
latest leaves out, needs no permission. But a withdrawal of it still closes the passage for the use.

`uses` shows which communities are yet to be visited. `uses sample/register.txt --on 2025-07-10` prints:

    Uses on 2025-07-10

    lesson means: played to a class
      For Highlands, lesson counts as skul: played to children in school
      Saltwater hasn't said what lesson counts as

## Lending just some passages
A copy of a whole recording or an excerpt is recalled if it has a pause that's in no passage. To lend
just the songs, or to leave one out, name the passages that were copied:

    2025-08-01 lend usb-2 tape-14 only canoe-song eel-story for lesson to College

With that line added to the sample, `recall` lists this on 2025-08-01:

    Recall usb-2 from College
      It holds eel-story, canoe-song from tape-14, lent for lesson on 2025-08-01
      0:30-12:00   open
      15:00-20:00  closed: canoe-song
      canoe-song: for tijim, Vira hasn't given permission
      Ask Vira (by the Friday boat), about canoe-song

The copy holds each named passage from its start to its end, and nothing else. That includes any
seconds that it shares with a passage that isn't named, and those still need that passage's
permission. So closing yam-song would recall this copy too, for 8:00-12:00.

**Warning: a copy is taken to hold its passages as they're now declared,** and not as they were when it
went out. The register can't know what was copied, and `check` can't see the difference. Say that `usb`
went out with `only eel`, and the last two minutes of `eel` later become Sera's `rite`. If she withdraws
`rite`, `usb` isn't recalled, though the school has it.

So whenever you change a `passage` line, find each `lend` whose `only` names that passage. Edit that line
itself, keeping its date, so that it covers just what was copied:
- If the passage was split, or some of it went to another, name every passage that the copy has in full,
  as in `only eel rite`.
- If no list of passages matches the copy any more, as when one was shortened or lengthened, replace
  `only` and its names with the `FROM-TO` that was copied. For a copy of several separate stretches, write a
  `lend` for each, with labels such as `usb-a` and `usb-b`, and a `return` for each when it comes back.

## The register
Each line says one thing. Put double quotes around anything with a space in it, and begin a comment
with `#`. Positions are `M:SS` or `H:MM:SS`, and dates are `YYYY-MM-DD`.

End every line with a line break, even the last. A file that doesn't, or that's empty, may have been cut
short, so it's a mistake. A cut that falls between lines can't be seen: the lines that are left are
answered as if they were all. After copying a register, see that `check` counts as many entries in the copy.

A line with no date declares a name, and comes before any other declaration that uses that name.

| Line | What it declares |
|-|-|
| `community NAME ask CONTACT permissions carry-on` | A community, and the council or office to ask when no custodian can speak. Write `lapse` for `carry-on` if a successor has to be asked afresh. |
| `purpose COMMUNITY TERM MEANING` | The community's own word for a way of using a passage |
| `use NAME MEANING` | A use that every community can be asked about. Its name can't be any community's purpose. |
| `closure COMMUNITY TERM MEANING [N days]` | Its word for a closure, and how long one usually lasts. With no length, it lasts until it's lifted. |
| `mourning COMMUNITY TERM MEANING [N days]` | A closure that also begins by itself when a custodian dies |
| `person NAME CONTACT` | Someone who may hold or claim a passage, and how to reach them |
| `recording NAME COMMUNITY LENGTH TITLE` | A recording |
| `passage NAME RECORDING FROM-TO COMMUNITY [CUSTODIAN...]` | A passage, the community whose terms it follows, and its first custodians, if they're known |

A line that begins with a date is an entry in the history. Entries take effect in order of date,
wherever they are in the file, so late news can go at the end, with [one limit](#a-no-below-a-later-yes).

| After the date | What happened |
|-|-|
| `permit PASSAGE PURPOSE by CUSTODIAN [through DATE]` | A custodian agreed to a purpose. This replaces their earlier wish about it, or the one they inherited. |
| `withdraw PASSAGE [PURPOSE] by CUSTODIAN` | A custodian refused a purpose, or every purpose |
| `close PASSAGE TERM [through DATE]` | The passage was closed for every purpose |
| `reopen PASSAGE TERM by CUSTODIAN...` | All of its custodians lifted that closure |
| `death PERSON` | Each place that they still had fell vacant, and mourning began in every passage where they had a place at any time that day |
| `step-down PASSAGE by CUSTODIAN` | Their place in one passage fell vacant |
| `succession PASSAGE from CUSTODIAN to PERSON...` | A place, vacant or not, passed to heirs. To add a custodian, name the present one among the heirs. |
| `dispute PASSAGE by PERSON...` | These people disputed who the custodians are |
| `settle PASSAGE on PERSON...` | A dispute ended with these as the custodians, or a passage got its first ones |
| `lend COPY RECORDING [FROM-TO] for PURPOSE to BORROWER` | A copy of the recording, or of an excerpt, went out for a purpose or a use |
| `lend COPY RECORDING only PASSAGE... for PURPOSE to BORROWER` | A copy of just these passages of the recording went out. Name at least one, in any order. A repeated one counts once. |
| `return COPY` | It came back |
| `accept COMMUNITY USE as TERM...` | The community said that the use counts as all of these purposes of its own. This replaces its earlier word on that use. |
| `decline COMMUNITY USE` | The community turned the use down, which also replaces its earlier word |

One `reopen` lifts every closure of its term, so it can end the mourning for two people at once. If a
second person is still mourned, follow it with a `close` of that term on the same date. Give the last
day of their mourning with `through`, or the term's usual length starts again.

### A no below a later yes
The register can't tell old news from a change of mind, or from a mistyped year. So each of these is a
mistake, whatever else is entered:
- a `withdraw` anywhere below that custodian's later-dated `permit` of the same passage, for a purpose
  that it withdraws
- a `close` anywhere below a later-dated `reopen` of the same passage and term
- a `decline` anywhere below a later-dated `accept` of the same community and use

Here Lei agreed ahead of time, and then changed her mind:

    2026-01-01 permit eel skul by Lei
    2025-12-01 withdraw eel by Lei

The message names both lines. If a date is wrong, correct it. If the yes is no longer meant, as here,
remove it. Put the two in date order only if the yes really is the later word, since it then stands.

All other late news still goes anywhere, and gets no warning. That includes a withdrawal that's dated
before an heir's `permit`, and a death that's dated before a `reopen` of its mourning term.

## The library
It uses no files and no clock. Add it to a Stet program with `stet add FOLDER center/custodians`:

```stet
import time { Date }
import center/custodians { availability, read_register, recalls }

pub fn describe(register: Str, day: Date) -> Text {
  archive = read_register(register).on(day)
  found = availability(archive, "tape-14", "skul")
  open = found.stretches.filter(stretch => stretch.access is :open).map(stretch => stretch.span)
  "open: {open}, ask: {found.whom_to_ask()}, recall: {recalls(archive).map(due => due.label)}"
}
```

For the sample register on 2026-03-01, that returns:

    open: [12:00-20:00], ask: [custodian("Sera Moli"), community("Highlands")], recall: ["usb-1", "cd-7"]

A `Span`, a `Contact`, a `Refusal` and a `Mistake` can be put in a string whole. For another type that
holds text, print its parts.

`availability` takes a use too. A reason about a wish is then wrapped with its term, as in
`:for_term("tijim", :no_permission("Vira"))`. `surveys(archive)` returns what `uses` prints.

A copy of named passages is entered as `:lend_passages(label, recording, passages, purpose, borrower)`.
A loan's `contents` is either `:excerpt(span)` or `:passages(names)`.

To do without the text format, build a `Catalog`, and pass it with a list of entries to
`History.new`. It takes them in any order, even a no after a later-dated yes, which `read_register`
refuses. custodians.stet lists all that a caller can use. In src/, the rules for one passage are
in custody.stet, and archive.stet applies events to the whole collection.

## What's proved
The proofs start from declarations and a list of entries, and stop at the library's answer. Reading
those from the register's lines, and printing the answer, are only tested. The proofs say that an
answer keeps these rules, and not that the program always finishes with one.

**A catalog** keeps each declaration as it was given, and a later one never changes it. No passage
goes beyond its recording, and no name is both a use and a purpose.

**An answer,** in any state that the collection can be in:
- A question is refused exactly when the recording is unknown, or it's about neither a declared use
  nor a purpose of one of that recording's communities.
- The stretches cover the recording exactly, with no gap and no overlap.
- A second is open exactly when it's in a passage, and every passage that it's in is open.
- A passage is open for a purpose exactly when it has custodians, no place is vacant, there's no
  dispute, no closure is in force, and every custodian has a permission for it that hasn't run out.
  It's never open for a purpose that its own community has no term for.
- It's open for a use exactly when its own community accepts that use, it's open for every term
  accepted, and no withdrawal stands on a term that was left out. There's always at least one term.
- Every closed passage is listed, and no other is. Each comes with a reason and someone to ask, so an
  answer names nobody only if the whole recording is open.
- A passage's own community is the one to ask if the passage is vacant or disputed, or if that community
  lacks the purpose or doesn't accept the use. For a stretch in no passage, it's the recording's community.
- Otherwise, all of the passage's custodians are asked during a closure. At other times it's just those
  whose permission is missing, or who are bound by a withdrawal of a left-out term. Nobody who has died
  is asked.
- A copy that's out is on the recall list exactly when some second on it is closed for the purpose or
  use that it was lent for. Its closed passages and whom to ask are listed by the same rules. The
  oldest loan comes first. A recall's stretches have each second of the copy once, in order, and no other.
- A copy of named passages that's out is recalled exactly when one of them is closed, or shares a second
  with a passage that is. So a stretch that's in no passage never recalls it.
- `surveys` lists every use, in the catalog's order, with what each community has said about it.

**An entry:**
- It's accepted exactly when it could have happened on its day, by the conditions that `Archive.admits`
  lists in src/archive.stet. So a sitting custodian can always withdraw any purpose of the passage's
  community, even in a dispute. No succession is accepted in a dispute.
- Only a death changes the custodians, wishes or closures of a passage that the entry doesn't name.
- A step-down, a dispute, a closure and a withdrawal each take effect at once, in the passage that's
  named. A withdrawal of every purpose leaves that passage open for none.
- A closure has the last day that its entry gives, or else its term's usual length. It's lifted early
  only by a `reopen` of that term by all of the custodians, with no vacancy or dispute. That
  lifts every closure of the term.
- A vacancy ends only with a succession to that place or a settlement, and a dispute only with a
  settlement.
- A passage that lacks permission for a purpose gets it only by a custodian's `permit`. Nobody is taken
  to agree to a purpose except by their own `permit`, or as an heir. A use is different: an `accept` can
  open a passage for it with no new `permit`, even by leaving out a term whose permission has run out.
- While someone has a place, only their own `permit` of that purpose lifts a withdrawal that binds them.
- Each heir inherits the withdrawals of the one they succeed, and has no permission beyond that
  person's. An heir who is new to the passage gets those permissions exactly if its community says
  `carry-on`.
- Unless a settlement names just the sitting custodians, with no place vacant, it ends every permission,
  and binds each person that it names by every withdrawal that still stands. One that the losing side
  had lifted doesn't come back.
- A death begins every mourning term, for its usual length, in each passage where the person has had a
  place that day, even one that an earlier entry of that day took from them. It changes no other passage.
  Each place that they still had falls vacant. Someone who has died is the custodian of nothing.
  A death is noted as reaching no passage exactly when the person has had no place so far that day.
  Turning those notes into `check`'s list is only tested.
- A loan is recorded as it was entered, with just the passages that it names, if it names any. It stays
  on the books until the copy is returned.
- An `accept` or a `decline` replaces that community's word on that use, and no other entry does. It
  changes no custodian's wishes, and opens or closes nothing for another purpose or use, or in another
  community's passages.
- An entry that's refused changes nothing.

**A history:**
- It keeps every entry, in order of date, and those of one day in the order given.
- The state on a day is what comes of applying the entries up to and including it, and no others.
  So a restriction that one of them began is still there, unless a later one of them may end it.
- A community's word on a use is its last among those entries. A term is left out exactly when an
  earlier one of them gave it and the last doesn't. While a withdrawal stands on any term that the
  community has given for a use, the passage is closed for that use, whatever has been said since.

**A register** that gives an answer:
- It ends with a line break.
- Among the entries that were read from it, no `withdraw`, `close` or `decline` is below a later-dated one
  that could undo it: that custodian's `permit`, a `reopen` or an `accept`. The search for such a pair
  finds the first no that has one, and the first yes above it, and finds nothing otherwise.

## What's checked as it runs
- The limits in package.stet let the command read only the file that it's given and the time zones,
  and write no file. Its build refuses any use of files or the clock in the modules below main.stet.
- Indexes and lookups that aren't proved safe are guarded, and so is moving an archive's day
  backward. A bug there, or an accepted entry that's refused on replay, stops the command with no
  answer.

## What's only tested
- Reading the register into a catalog and entries. It's proved only that once a line has been split into
  words and its comment dropped, no name is lost from its list of people, terms or passages.
- That a register is refused only for a mistake, and which mistake and line are reported
- The command line, today's date, the lines in `check`'s lists, and everything that's printed
- The four functions in custodians.stet, each of which only passes its call on, and the example above,
  in a new program that adds the library
- That each declaration is accepted or refused as it should be, and adds nothing besides itself
- That a history is accepted exactly when its entries are, and which refusal is given
- That an entry closes no more than it should, within the passages that it reaches, such as that a
  death begins each mourning term only once
- Which reasons are given, and which passages a closed stretch names
- That stretches which meet and read the same are joined, and that a copy's passages are listed once
  each, in the order declared
- The order of reasons, of a use's terms and communities, and of recalls that were lent on one day

The tests include random histories of random catalogs, compared day by day and second by second with
a plain model. Others are written out as registers, read back, and checked against what's printed. A
register of 52,000 passages and 260,000 entries is answered in about two seconds. Two things grow
faster than the register does. Each death looks at every passage, so 40,000 of each take 13 seconds.
Each copy costs the square of its recording's passages, so 2,000 copies of one that has 2,000 take 28.
