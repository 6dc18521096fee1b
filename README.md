# Deck Setup Sheet Mailer

Before a run on a pipetting robot, a lab technician loads troughs of reagent onto its deck by hand.
This command reads the run's schedule, and works out which reagent goes where and how much of it to
pour. It prints that as a setup sheet, and mails it to the operator on shift. If a reagent won't
fit, it refuses the schedule and names that reagent.

Each reagent gets one trough. Its fill covers every aspiration, a little extra (the overage) on
every channel, and the liquid that the tips can't reach (the trough's dead volume):

    fill = sum over its aspirations of channels × (volume per channel + overage) + dead volume

Of the layouts that work, the sheet has the one that wastes the least dead volume.

## Printing a sheet

From the top of the project, this builds the command and prints the example's sheet:

    stet build
    cd example
    ../tmp/main schedule.csv --deck deck.csv --troughs troughs.csv --overage-nl 2000 --no-mail

```text
Deck setup sheet for schedule.csv

Position  Reagent         Trough        Fill (nL)  Fill (mL)  Capacity (mL)
A1        Ethanol 80%     Deep         42,784,000  42.784000     100.000000
A2        Beads           Low profile   5,712,000   5.712000      25.000000
B2        Elution buffer  Low profile   4,528,000   4.528000      25.000000

Leave empty: B1

Pour at least the fill, and no more than the capacity. Each fill covers the
aspirations, 2,000 nL of overage per channel, and the dead volume.
```

If you copy tmp/main elsewhere, copy the `stet-tls-…` file that's beside it too. It needs that file
even with `--no-mail`, and otherwise exits with 101.

The files are UTF-8 CSV with a header row, and volumes are whole nanolitres. Any other columns are
ignored. The example folder has one of each file to start from.

| File | A row for each | Columns |
|-|-|-|
| schedule | aspiration | `reagent`, `volume_per_channel_nl`, `channels`, and optionally `position` |
| `--deck` | position | `position`, `trough`, and optionally `reagent` |
| `--troughs` | trough type | `trough`, `capacity_nl`, `dead_volume_nl` |
| `--reagents` (optional) | reagent | `reagent`, `overage_nl`, `troughs`, `stock_nl` |
| `--roster` | shift | `operator`, `email`, `start`, `end` (as in `2027-01-04T06:00:00+01:00`) |

A reagent's name must have a letter or a digit, of any script, so a ditto mark is a mistake in the
schedule, the deck or the reagent list.

## Mailing it

To mail the sheet as well, give a roster, a sender and a relay in place of `--no-mail`. This needs a
relay on port 2525 of your own machine:

    SMTP=127.0.0.1:2525 MAIL_FROM=robot@lab.example ../tmp/main schedule.csv \
      --deck deck.csv --troughs troughs.csv --overage-nl 2000 --roster roster.csv --no-tls

For any other relay, leave out `--no-tls`. TLS is then required: from the start on port 465, and by
STARTTLS on the others. If the relay needs a login, set `SMTP_LOGIN` to `user:password@HOST`.

The exit code says how the run ended.

| Exit code | Meaning |
|-|-|
| 0 | The relay accepted the mail, or with `--no-mail`, the sheet was printed. |
| 1 | A reagent won't fit, for lack of room or stock. There's no sheet. |
| 2 | There's a mistake in a file, an option or a setting. There's no sheet. |
| 3 | The sheet wasn't mailed: nobody is on shift, the relay didn't take it, or printing it failed. |
| 4 | The relay never confirmed the mail, so the operator may or may not have it. |

## Fixing a reagent's position

If the robot's method draws a reagent from a set position, say so in the deck's `reagent` column,
the schedule's `position` column, or both. One cell is enough, and a blank one says nothing. The
schedule's `b1` is the deck's `B1`. The other reagents are placed among the positions that are left.

A fixed reagent is never moved, so if its own trough can't hold its fill, it won't fit. If the deck
fixes a reagent that the schedule doesn't use, that trough is left empty.

Four things are mistakes, in one file or across the two: a reagent at two positions, two reagents at
one position, a position that the deck doesn't have, and two spellings of one reagent. A mistake is
reported before any lack of room.

## Listing what each reagent needs

`--reagents` takes the lab's standing list, such as example/reagents.csv. All four headings are
required, and a blank cell in the last three says nothing.

- `overage_nl`, even 0, replaces `--overage-nl` for that reagent. The sheet gains a last column with
  each reagent's overage.
- `troughs` has the only types that it may go in, as in `Low profile;Deep`.
- `stock_nl` is how much you have. The fill, dead volume included, may equal it but not exceed it.

A listed reagent that the schedule doesn't use is passed over, and a scheduled one that isn't listed
gets `--overage-nl` and no limits. It's a mistake to list a reagent twice, to spell one in two ways
here or across the files, to give a trough type that's unknown or empty, or to give a volume that
isn't a whole number from 0 up.

A hundred reagents with limits, on a hundred positions, take about 0.01 s. A thousand with limits,
on a thousand positions, have taken 10 to 14 s.

## Rounding the fills

`--pour-step-nl N` rounds each whole fill up to the next multiple of N nanolitres, where N is a
whole number from 1 up. With `--pour-step-nl 500000`, the example's fills become 43, 6 and 5 mL.
Only the fills change, since the layout and the messages come from the exact volumes.

A fill stays exact if its next multiple is more than the trough's capacity or the reagent's stock.
So with that step, 2.192 mL in a trough of 2.4 mL is still shown as 2.192000.

## Warnings

A slip that may or may not be a mistake gets a warning on standard error, even if the schedule is
then refused. The operator gets the same words in the same order, under the sheet's title, printed
and mailed. A warning changes no position, fill or exit code. You get one in each of these cases:

- The deck fixes a reagent that the schedule doesn't use.
- The schedule uses a reagent that the reagent list leaves out.
- The schedule, the deck, the troughs file or the reagent list doesn't end with a line break. It's
  read as it stands, but may be cut short, as with a last `96` cut to `9`.
- The deck has no `reagent` column, but has a heading that contains that word in any case, such as
  `Reagents`. The same goes for the schedule's `position`, as with `deck position`. The column is
  still ignored.

A sheet with a warning begins like this:

```text
Deck setup sheet for schedule.csv

Warning: deck.csv, line 2: "Bead" is fixed at A1, but the schedule doesn't use it
```

## Slips that it can't notice

Each of these can give a wrong sheet or a wrong address with no warning, so check for them yourself.

- A file that's cut just after a line break looks whole, and its lost rows can give a short fill.
- A word such as `ditto` counts as a reagent's name, and gets a trough of its own.
- Names that only look alike count as two. That's so for `A1` and `A01`, a Latin and a Cyrillic A,
  and two kinds of hyphen.
- A column of positions under another heading, such as `slot`, is ignored and fixes nothing.
- An `overage_nl` or `repeats` column in the schedule is ignored too, so the fill doesn't cover it.
- A thousands comma is read as a new column if the row is also short of a cell. Under a header that
  ends with `note`, `Beads,12,500,96` is 12 nL on 500 channels.
- Stray quote marks can hide a row that's also short of a cell. Under that header,
  `Beads,45000,96,"mix` and then `EtOH,200000,96"` give a sheet with no EtOH.
- Punctuation that's pasted into an address, as in `ann@lab.example’`, stays there. If the relay
  accepts that address, the command says that the sheet was mailed.

## What's proved

The proofs start from the rows and options as they were read, and end where the sheet is handed over
to be printed or mailed. They hold for every schedule, deck, overage, reagent list and pour step,
but they don't show that a run can't crash.

**The fills are right.** Before rounding, each is exactly the sum at the top of this page, with the
reagent's own overage if the list gives one. Rounding follows the rule above, adds less than one
step, lowers no fill and moves no reagent. Rounded or not, no aspiration reaches into the dead
volume, and no fill is more than its trough's capacity or its reagent's stock.

**The layout keeps to your files.** Every reagent in the schedule is at exactly one position, in a
type of trough that it may go in, and no position holds two. A reagent is fixed only where a row
says so, and the sheet's table then has it nowhere else, and no other reagent there. The check of
those rows finds the four mistakes above, and second spellings in the reagent list, and refuses
nothing else. Spellings that count as one name are never read as two reagents or two positions.

**A refusal is deserved.** A schedule is refused for lack of room or stock only if no layout keeps
the capacities, the fixed positions, the types and the stocks. A fixed reagent is refused only if it
can't go in its own trough, and any other only if no layout has room for it beside the accepted
reagents that draw as much or more. Nothing is printed or mailed unless planning succeeded.

**The sheet shows that plan,** which is made from the files and options on the command line. Its
table has one row for each trough that's filled, with the position, the reagent, the trough type,
the exact fill and capacity, and with a list, the overage. Any unused positions, and no others, are
on its "Leave empty" line. It has a line for each warning that was given before it's printed.

**The mail is that sheet,** as plain text and in a `<pre>` element. It's tried at most once, after
the sheet is printed. Its one recipient is the operator whom the roster has on shift at the clock's
time, by the rule in NOTES.md if shifts overlap, and one is found if any shift covers that time.
Once the options are accepted, exit code 0 means that the sheet was printed and, unless it's
`--no-mail`, that the relay accepted the mail.

Names, volumes, channels, addresses and times are checked on every run, as each row is read. It's
proved that no reagent gets onto a sheet without passing the check for a letter or a digit, and that
no address is read from the roster without passing the check for invisible characters.

## What's only tested

- Reading the CSV files is only tested, and the proofs rely on it to miss no row or fixed position.
  So is deciding which spellings are one name, and which characters are invisible, letters or
  digits. So are the other mistakes in a file, such as a stray quote mark or an unknown trough type.
- The options' mistakes are only tested, as is that the step is 1 if none is given, and that
  `--no-mail` sends nothing.
- That the layout wastes the least dead volume, how ties are settled, and just which reagents a
  refusal names are tested against a search of every layout.
- The sheet's title, headings, alignment and closing advice are only tested, as is that it says
  nothing more. Generated runs' sheets are read back, and checked against a model that follows the
  run a channel at a time.
- The messages and exit codes 1 to 4 are only tested. That includes a refusal's reasons, which
  warnings are given, their words, place and order, and that they change nothing else.
- Mailing is tested against a simulated relay and a real one on the loopback address. That covers
  refusals, lost replies, time limits, STARTTLS, the login, and how the HTML is escaped. Port 465
  and the time limit with PIPELINING were only tried by hand.

## Working on it

`stet prove --thorough` checks the proofs, and `stet test --thorough --scripts` runs the tests. The
real relay needs `python3` and `openssl`. NOTES.md has the rules that this page leaves out.

Start at `make_sheet` in src/main.stet, which loads the files, plans the deck and builds the sheet.
The claims at the top of that file are about the whole command, and src/guarantees.stet follows a
run from its inputs to the sheet. A module's own tests are beside it. Those that run the whole
command are in src/runs/, a file for each subject, and share the helpers in src/main.tests.
