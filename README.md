# Custodians of Recorded Knowledge

A library, and a small command, for a cultural center whose recordings belong to families. Staff
keep a *register*: a text file of each community's terms, the custodians of each passage, and what
has happened since. From it, for any day, the program says which stretches of a recording are open
for a purpose, whom to ask about the rest, and which copies to recall. It never changes the register.

## Running it
`stet build` writes the command to tmp/main. These use the [sample register](sample/register.txt):

    tmp/main check sample/register.txt
    tmp/main recall sample/register.txt --on 2026-01-12
    tmp/main available sample/register.txt tape-14 skul --on 2026-03-01

The last one prints:

    tape-14 (An evening of stories and songs) for skul on 2026-03-01
      For Highlands, skul means: played to children in school
      For Saltwater, skul means: taught by an elder, to our own children

    0:00-0:30    closed: in no passage
    0:30-12:00   closed: eel-story
    12:00-20:00  open

    Why passages are closed
      eel-story: sori from 2026-01-12 through 2026-04-21 (a custodian's songs rest after their death)

    Whom to ask
      Sera Moli (phone 555 0142), about eel-story
      Highlands (the council of chiefs, at the nakamal), about what's in no passage

Without `--on`, the day is today, in local time. The exit code is 0 for any answer, open or closed,
1 for a mistake in the register or an unknown recording or purpose, 2 for a wrong command line or a
file that can't be read, and 3 if output was lost.

## The register
Each line says one thing. Put double quotes around anything with a space in it, and begin a comment
with `#`. Positions are `M:SS` or `H:MM:SS`, and dates are `YYYY-MM-DD`.

A line with no date declares a name, and comes before any other declaration that uses that name.

| Line | What it declares |
|-|-|
| `community NAME ask CONTACT permissions carry-on` | A community, and the council or office to ask when no custodian can speak. Write `lapse` for `carry-on` if a successor has to be asked afresh. |
| `purpose COMMUNITY TERM MEANING` | The community's word for a use |
| `closure COMMUNITY TERM MEANING [N days]` | Its word for a closure, and how long one usually lasts. With no length, it lasts until it's lifted. |
| `mourning COMMUNITY TERM MEANING [N days]` | A closure that also begins by itself when a custodian dies |
| `person NAME CONTACT` | Someone who may hold or claim a passage, and how to reach them |
| `recording NAME COMMUNITY LENGTH TITLE` | A recording |
| `passage NAME RECORDING FROM-TO COMMUNITY [CUSTODIAN...]` | A passage, the community whose terms it follows, and its first custodians, if they're known |

A line that begins with a date is an entry in the history. Entries take effect in order of date,
wherever they are in the file, so late news can go at the end.

| After the date | What happened |
|-|-|
| `permit PASSAGE PURPOSE by CUSTODIAN [through DATE]` | A custodian agreed to a use. This replaces their earlier wish about it, or the one they inherited. |
| `withdraw PASSAGE [PURPOSE] by CUSTODIAN` | A custodian refused a use, or every use |
| `close PASSAGE TERM [through DATE]` | The passage was closed for every purpose |
| `reopen PASSAGE TERM by CUSTODIAN...` | All of its custodians lifted that closure |
| `death PERSON` | Their place in every passage fell vacant, and its mourning began |
| `step-down PASSAGE by CUSTODIAN` | Their place in one passage fell vacant |
| `succession PASSAGE from CUSTODIAN to PERSON...` | A place, vacant or not, passed to heirs. To add a custodian, name the present one among the heirs. |
| `dispute PASSAGE by PERSON...` | These people disputed who the custodians are |
| `settle PASSAGE on PERSON...` | A dispute ended with these as the custodians, or a passage got its first ones |
| `lend COPY RECORDING [FROM-TO] for PURPOSE to BORROWER` | A copy of the recording, or of an excerpt, went out |
| `return COPY` | It came back |

## The library
It uses no files and no clock. From a module in src/:

```stet
import time { Date }
import ./availability { availability }
import ./recall { recalls }
import ./register { read_register }

pub fn describe(register: Str, day: Date) -> Text {
  archive = read_register(register).on(day)
  found = availability(archive, "tape-14", "skul")
  open = found.stretches.filter(stretch => stretch.access is :open).map(stretch => stretch.span)
  "open: {open}, ask: {found.whom_to_ask()}, recall: {recalls(archive).map(due => due.label)}"
}
```

To do without the text format, build a `Catalog` (catalog.stet), and pass it with a list of entries
to `History.new` (history.stet). The rules for one passage are in custody.stet, and archive.stet
applies events to the whole collection.

## What's proved
These hold for any state that the collection can be in.
- The stretches cover the recording exactly, with no gap and no overlap.
- A second is open exactly when it's in a passage, and every passage that it's in is open.
- A passage is open exactly when it has custodians, no place is vacant, there's no dispute, no
  closure is in force, and every custodian has a permission for that purpose that hasn't run out.
- No event but a custodian's `permit` can complete a passage's consent. A successor inherits every
  withdrawal, and no permission beyond what the one before had given. A settlement keeps every
  withdrawal too.
- Only a succession or a settlement ends a vacancy, and only a settlement ends a dispute. A closure
  survives both, and can be lifted early only by all of the custodians.
- Someone who has died is the custodian of nothing.
- A copy stays on the books until it's returned. It's on the recall list exactly when some second on
  it is closed for the purpose that it was lent for.
- Each passage that's listed as closed comes with someone to ask. A person is never named if they've
  died, or while the passage is disputed.

## What's only tested
- Reading the register, replaying its entries by date, and printing the answers
- That each entry is accepted or refused as it should be, and is recorded with the right passage,
  dates and excerpt
- That a death begins mourning, how long a closure lasts, and whether permissions carry on or lapse
- Which closed passages and reasons are listed, and whom to ask about a stretch in no passage

The tests include random histories, compared day by day and second by second with a plain model. A
register of 52,000 passages and 260,000 entries is answered in about two seconds.
