# Custodians of Recorded Knowledge

This is a library, and a small command, for a cultural center whose recordings belong to families.
Staff keep a *register*, which is a text file of each community's terms, the custodians of each passage,
and what has happened since. For any day, the program says which stretches of a recording are open,
whom to ask about the rest, and which copies to recall. It never changes the register.

## A first register
Lei and Tari each hold a song on one tape. Both let it be played in school, which their community calls
`skul`, and a school borrowed a copy. Then Tari changed his mind. Save this as register.txt:

```text
community Hill ask "the chiefs" permissions carry-on
purpose Hill skul "played in school"
person Lei "upper village"
person Tari "at the clinic"
recording tape Hill 10:00 "Two songs"
passage eel tape 0:00-6:00 Hill Lei
passage yam tape 6:00-10:00 Hill Tari

2025-02-03 permit eel skul by Lei
2025-02-03 permit yam skul by Tari
2025-04-01 lend usb tape for skul to "Hilltop School"
2025-09-20 withdraw yam skul by Tari
```

Run `stet build`, which writes the command to tmp/main. Then ask what's open, and whom to ask about the rest:

```console
$ tmp/main available register.txt tape skul --on 2025-10-01
tape (Two songs) for skul on 2025-10-01
  For Hill, skul means: played in school

0:00-6:00   open
6:00-10:00  closed: yam

Why passages are closed
  yam: Tari withdrew permission on 2025-09-20

Whom to ask
  Tari (at the clinic), about yam
```

The school's copy holds Tari's song, so it has to come back:

```console
$ tmp/main recall register.txt --on 2025-10-01
1 copy to recall on 2025-10-01, of 1 out

Recall usb from Hilltop School
  It holds tape 0:00-10:00, lent for skul on 2025-04-01
  0:00-6:00   open
  6:00-10:00  closed: yam
  yam: Tari withdrew permission on 2025-09-20
  Ask Tari (at the clinic), about yam
```

After each edit, run `check`. It looks for mistakes, and lists any [lines that are worth a second
look](#read-all-that-check-lists). One mistake anywhere stops every answer, since that line might be a withdrawal.

```console
$ tmp/main check register.txt --on 2025-10-01
The register is in order: 1 recording, 2 passages and 4 entries.
```

Without `--on`, the day is today, in local time. The exit code is 0 for any answer, open or closed,
1 for a mistake in the register or an unknown recording, purpose or use, 2 for a wrong command line
or a file that can't be read, and 3 if the answer couldn't be written.

The [sample register](sample/register.txt) is a longer one, with two communities, a death and a dispute.

## The register
Each line says one thing, and ends with a line break. Put double quotes around anything with a space in
it, and begin a comment with `#`. Positions are `M:SS` or `H:MM:SS`, and dates are `YYYY-MM-DD`.

A line with no date declares a name, and comes before any other declaration that uses that name.

| Line | What it declares |
|-|-|
| `community NAME ask CONTACT permissions carry-on` | A community, and the council or office to ask when no custodian can speak. Write `lapse` for `carry-on` if a successor has to be asked afresh. |
| `purpose COMMUNITY TERM MEANING` | The community's own word for a way of using a passage |
| `use NAME MEANING` | A use that every community can be asked about. Its name can't be any community's purpose. |
| `closure COMMUNITY TERM MEANING [N days]` | Its word for a closure, and how long one usually lasts. With no length, it lasts until it's lifted. |
| `mourning COMMUNITY TERM MEANING [N days]` | A closure that also begins by itself when a custodian dies |
| `person NAME CONTACT` | Someone who may hold or claim a passage, and how to reach them |
| `recording NAME COMMUNITY LENGTH TITLE` | A recording |
| `passage NAME RECORDING FROM-TO COMMUNITY [CUSTODIAN...]` | A passage, the community whose terms it follows, and its first custodians, if they're known. All of them have to agree to a purpose. |

A line that begins with a date is an entry in the history. It takes effect on that date, even a future
one, and the entries of one day take effect in the order of their lines. So late news can go at the end
of the file, with [one exception](#dont-put-a-no-below-a-later-yes).

| After the date | What happened |
|-|-|
| `permit PASSAGE PURPOSE by CUSTODIAN [through DATE]` | A custodian agreed to a purpose. This replaces their earlier wish about it, or the one they inherited. |
| `withdraw PASSAGE [PURPOSE] by CUSTODIAN` | A custodian refused a purpose, or every purpose |
| `close PASSAGE TERM [through DATE]` | The passage was closed for every purpose, through that date or else for the term's usual length |
| `reopen PASSAGE TERM by CUSTODIAN...` | All of its custodians lifted that closure |
| `death PERSON` | Each place that they still had fell vacant, and mourning began in every passage where they had a place at any time that day |
| `step-down PASSAGE by CUSTODIAN` | Their place in one passage fell vacant |
| `succession PASSAGE from CUSTODIAN to PERSON...` | A place, vacant or not, passed to heirs. To add a custodian, name the present one among the heirs. |
| `dispute PASSAGE by PERSON...` | These people disputed who the custodians are |
| `settle PASSAGE on PERSON...` | A dispute ended with these as the custodians, or a passage got its first ones |
| `lend COPY RECORDING [FROM-TO] for PURPOSE to BORROWER` | A copy of the recording, or of an excerpt, went out for a purpose or a use |
| `lend COPY RECORDING only PASSAGE... for PURPOSE to BORROWER` | A copy of just these passages of the recording went out. Name at least one, in any order. A repeated one counts once. |
| `return COPY` | It came back |
| `accept COMMUNITY USE as TERM...` | The community said that the use counts as all of these purposes of its own. This replaces its earlier word on that use. |
| `decline COMMUNITY USE` | The community turned the use down, which also replaces its earlier word |

### Uses
A *purpose* is one community's own word. Where communities have different words for the same thing,
name a *use*, and enter which of its own purposes each community says that it counts as. The sample has:

    use lesson "played to a class"
    2025-07-07 accept Highlands lesson as skul
    2025-07-21 accept Saltwater lesson as tijim

`available` and `lend` take a use in place of a purpose, for any recording. Custodians permit and
withdraw only their own community's purposes, so a reason names the purpose, as in "for tijim, Vira
hasn't given permission".

A passage follows its own community's latest word. It has to be open for every term in that `accept`,
and it's closed after a `decline`, or before any word. A term that an earlier `accept` gave, and the
latest leaves out, needs no permission. But a withdrawal of it still closes the passage for the use.

The `uses` command shows which communities are yet to be visited:

```console
$ tmp/main uses sample/register.txt --on 2025-07-10
Uses on 2025-07-10

lesson means: played to a class
  For Highlands, lesson counts as skul: played to children in school
  Saltwater hasn't said what lesson counts as
```

### Lending just some passages
A stretch that's in no passage is closed, so a copy of a whole recording or an excerpt is recalled if it
has such a pause. To lend just the songs, or to leave one out, name the passages that were copied:

    2025-08-01 lend usb-2 tape-14 only canoe-song eel-story for lesson to College

The copy holds each named passage from its start to its end, and nothing else. Seconds that it shares
with a passage that isn't named still need that passage's permission. In the sample, closing yam-song
would recall this copy, since it overlaps eel-story.

## Warnings for staff

### Read all that `check` lists
Nothing else warns of these. Each list is in the order of the file, and is left out if it's empty.
- **Not yet in effect** has the entries that are dated after the day. A withdrawal with a mistyped year
  closes nothing until that year.
- **Deaths that reached no passage** has each death, up to and including the day, of someone who had no
  place, even a vacant one, at any time on its date. It closed nothing. If the name is a second spelling
  of a custodian's, correct it. If they had passed a place on earlier and should be mourned there, enter a
  `close`.
- **Copies out for a word with different meanings** has each copy that's out for a purpose whose meaning
  isn't exactly the same for all of its recording's communities that have it, as `available` shows them.
  In the sample, Saltwater's yes to `skul` isn't a yes to a school, yet it keeps `usb-1` off the recall list.
  Lend for a [use](#uses) instead, so that each community says what it counts as.

### Don't put a no below a later yes
The register can't tell old news from a change of mind, or from a mistyped year. So each of these is a
mistake, whatever else is entered:
- a `withdraw` anywhere below that custodian's later-dated `permit` of the same passage, for a purpose
  that it withdraws
- a `close` anywhere below a later-dated `reopen` of the same passage and term
- a `decline` anywhere below a later-dated `accept` of the same community and use

Here Lei agreed ahead of time, and then changed her mind:

    2026-01-01 permit eel skul by Lei
    2025-12-01 withdraw eel by Lei

The message names both lines. If a date is wrong, correct it. If the yes is no longer meant, as here,
remove it. Put the two in date order only if the yes really is the later word, since it then stands.

All other late news still goes anywhere, and gets no warning. That includes a withdrawal that's dated
before an heir's `permit`, and a death that's dated before a `reopen` of its mourning term.

### When you change a passage, correct its loans
A copy is taken to hold its passages as they're now declared, and not as they were when it
went out. The register can't know what was copied, and `check` can't see the difference. Say that `usb`
went out with `only eel`, and the last two minutes of `eel` later become Sera's `rite`. If she withdraws
`rite`, `usb` isn't recalled, though the school has it.

So whenever you change a `passage` line, find each `lend` whose `only` names that passage. Edit that line
itself, keeping its date, so that it covers just what was copied:
- If the passage was split, or some of it went to another, name every passage that the copy has in full,
  as in `only eel rite`.
- If no list of passages matches the copy any more, as when one was shortened or lengthened, replace
  `only` and its names with the `FROM-TO` that was copied. For a copy of several separate stretches, write a
  `lend` for each, with labels such as `usb-a` and `usb-b`, and a `return` for each when it comes back.

### One `reopen` can end the mourning for two people
It lifts every closure of its term, and nothing reminds you of the second person. If they're still
mourned, follow it with a `close` of that term on the same date. Give the last day of their mourning with
`through`, or the term's usual length starts again.

### Check a register after you copy it
A file that's empty, or doesn't end with a line break, may have been cut short, so it's a mistake. A cut
that falls between lines can't be seen, and the lines that are left are answered as if they were all. So
see that `check` counts as many entries in the copy.

## Limits
- **A community can get round a time limit.** Once its `accept` leaves a term out of a use, it no longer
  matters that a permission for that term has run out. A one-day `permit` lifts a withdrawal of that
  term, even once the day has passed.
- **What the loser of a dispute lifted stays lifted.** A withdrawal that they lifted, even during the
  dispute, doesn't come back, so a use that left out that term can open. Nor does a closure or a mourning
  that they reopened. After a settlement, ask the winner, and enter the `withdraw` or `close` again.
- **Mourning can be missed.** Someone who passed a place on before the day of their death isn't mourned
  there. If they still had a place in another passage, `check` doesn't list the death. Enter a `close`.
- **A word that begins with `#` drops the rest of its line,** unless it's in quotes. A copy lent
  `to School #2` is recalled from "School". With the custodians `Lei #2`, a passage opens without "#2".
- **A death can stop every answer.** Any later-dated entry by that person becomes a mistake, such as a
  `permit` agreed ahead of time. There's no recall list until you remove the line that the message names.
- **Editing a declaration changes the past too,** since it has no date. Changing `lapse` to `carry-on` can
  open passages whose heirs were never asked, and widening a purpose's meaning keeps every permission for it.
- **A passage keeps its first community, whoever wins it.** That community is asked during a dispute,
  though it may be one of the sides. Its terms for mourning and succession apply to the winner too.

## The library
It uses no files and no clock. Add it to a Stet program with `stet add FOLDER center/custodians`:

```stet
import time { Date }
import center/custodians { availability, read_register, recalls }

pub fn describe(register: Str, day: Date) -> Text {
  archive = read_register(register).on(day)
  found = availability(archive, "tape-14", "skul")
  open = found.stretches.filter(stretch => stretch.access is :open).map(stretch => stretch.span)
  "open: {open}, ask: {found.whom_to_ask()}, recall: {recalls(archive).map(due => due.label)}"
}
```

For the sample register on 2026-03-01, that returns:

    open: [12:00-20:00], ask: [custodian("Sera Moli"), community("Highlands")], recall: ["usb-1", "cd-7"]

A `Span`, a `Contact`, a `Refusal` and a `Mistake` can be put in a string whole. For another type that
holds text, print its parts.

`availability` takes a use too. A reason about a wish is then wrapped with its term, as in
`:for_term("tijim", :no_permission("Vira"))`. `surveys(archive)` returns what `uses` prints.

A copy of named passages is entered as `:lend_passages(label, recording, passages, purpose, borrower)`.
A loan's `contents` is either `:excerpt(span)` or `:passages(names)`.

To do without the text format, build a `Catalog`, and pass it with a list of entries to
`History.new`. It takes them in any order, even a no after a later-dated yes, which `read_register`
refuses. custodians.stet lists all that a caller can use. In src/, the rules for one passage are
in custody.stet, and archive.stet applies events to the whole collection.

## What's proved
`stet prove` proves these promises for every catalog and history. The proofs start once the register's
lines have been read, and stop before the answer is printed. They say that an answer keeps the promises,
and not that the program always finishes with one. The files are in src/.

| The promise | Where it's proved |
|-|-|
| A second is open exactly when it's in a passage and every passage that it's in is open. The stretches cover the recording, with no gap and no overlap. | `availability` in availability.stet |
| A passage is open for a purpose exactly when it has custodians, each has a permission that hasn't run out, and there's no vacancy, dispute or closure in force. | `Custody.allows` in custody/obstacles.stet |
| A passage is open for a use exactly as [Uses](#uses) says. No change of a community's mind gets round a family's withdrawal of a term that it has given for that use. | `Archive.reading` in archive/words.stet, and `withdrawal_outlasts_any_word` in history.stet |
| A community's word on a use opens and closes only its own passages, and only for that use. | `word_reaches_no_further` in history.stet |
| Nobody is taken to agree to a purpose except by their own `permit`, or as an heir where permissions carry on. | `Archive.apply` in archive.stet, and `Custody` in custody.stet |
| A sitting custodian can always withdraw, even in a dispute, and that takes effect at once. While they have their place, only their own `permit` lifts it. | `Archive.apply` |
| An heir is bound by the withdrawals of the one they succeed. A settlement that changes the custodians ends every permission, and keeps every withdrawal that still stands. | `Custody.pass_on` and `Custody.settle` in custody.stet |
| A vacancy ends only with a succession or a settlement, and a dispute only with a settlement. A closure ends early only if all of the custodians reopen it. | `Archive.apply` |
| A death begins mourning wherever the person has had a place that day, even one that an earlier entry of that day took from them. | `is_mourned_in_any_order` in history.stet |
| Every closed passage is listed with a reason and someone to ask. That's never a person who has died, and in a vacancy or a dispute it's the passage's community. | `availability` |
| A copy that's out is on the recall list exactly when some second on it is closed for what it was lent for. A pause never recalls a copy of named passages. | `recalls` and `only_passages_recall` in recall.stet |
| The answer for a day comes from all of the entries up to and including that day, in order of date, and from no others. | `History.new` and `History.on` in history.stet |
| A register that gives an answer ends with a line break, and none of the entries read from it is [a no below a later yes](#dont-put-a-no-below-a-later-yes). | `Register` in register.stet |

The limits in package.stet let the command read only the file that it's given and the time zones, and
write no file. Lookups that aren't proved safe are checked as it runs, so a bug there stops it with no answer.

## What's only tested
`stet test --scripts` tests these:
- Each line of a register is read as it was meant. A declaration, a history or a register is refused
  only for a mistake, and the right line and message are given.
- The command line, today's date, `check`'s lists and all that's printed are right.
- The reasons that are given are the right ones, in the right order. Each closed stretch names the right
  passages, and stretches that meet and read the same are joined. A copy's passages, and the recalls of
  one day, are in the right order.
- An entry closes no more than it should in the passages that it reaches.
- The four functions in custodians.stet pass their calls on, and the examples on this page run as shown.

The tests also compare random histories with a plain model, day by day and second by second.
src/model.tests says how those are laid out, and src/command/ has the tests of each command.

A register of 52,000 passages and 260,000 entries is answered in about two seconds. Two things grow
faster than the register does. Each death looks at every passage, so 40,000 of each take 13 seconds.
Each copy costs the square of its recording's passages, so 2,000 copies of one that has 2,000 take 28.
