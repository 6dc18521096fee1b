# Deck Setup Sheet Mailer

Turns a pipetting schedule into a deck setup sheet, and mails it to the operator on shift. It gives
each reagent one trough, keeping to any positions, trough types and stocks that your files give, and
works out how much to pour:

    fill = sum over its aspirations of channels × (volume per channel + overage) + dead volume

If a reagent won't fit, it refuses the schedule and names that reagent.

## Running it

Build it with `stet build`, which writes tmp/main. Then, to print the example's sheet:

    cd example
    ../tmp/main schedule.csv --deck deck.csv --troughs troughs.csv --overage-nl 2000 --no-mail

```text
Deck setup sheet for schedule.csv

Position  Reagent         Trough        Fill (nL)  Fill (mL)  Capacity (mL)
A1        Ethanol 80%     Deep         42,784,000  42.784000     100.000000
A2        Beads           Low profile   5,712,000   5.712000      25.000000
B2        Elution buffer  Low profile   4,528,000   4.528000      25.000000

Leave empty: B1

Pour at least the fill, and no more than the capacity. Each fill covers the
aspirations, 2,000 nL of overage per channel, and the dead volume.
```

To mail it as well, give a roster, a sender and a relay. This uses a relay on your own machine:

    SMTP=127.0.0.1:2525 MAIL_FROM=robot@lab.example ../tmp/main schedule.csv \
      --deck deck.csv --troughs troughs.csv --overage-nl 2000 --roster roster.csv --no-tls

For any other relay, leave out `--no-tls`. TLS is then required: from the start on port 465, and by
STARTTLS on the others. If the relay needs a login, set `SMTP_LOGIN` to `user:password@HOST`.

The files are UTF-8 CSV with a header row, and volumes are whole nanolitres.

| File | A row for each | Columns |
|-|-|-|
| schedule | aspiration | `reagent`, `volume_per_channel_nl`, `channels`, and optionally `position` |
| `--deck` | position | `position`, `trough`, and optionally `reagent` |
| `--troughs` | trough type | `trough`, `capacity_nl`, `dead_volume_nl` |
| `--reagents` (optional) | reagent | `reagent`, `overage_nl`, `troughs`, `stock_nl` |
| `--roster` | shift | `operator`, `email`, `start`, `end` (as in `2027-01-04T06:00:00+01:00`) |

A reagent's name must have a letter or a digit, of any script, so a ditto mark is a mistake in the
schedule, the deck or the reagent list. A word such as `ditto` still counts as a name, and gets a
trough of its own.

| Exit code | Meaning |
|-|-|
| 0 | The relay accepted the mail, or with `--no-mail`, the sheet was printed. |
| 1 | A reagent won't fit, for lack of room or stock. There's no sheet. |
| 2 | There's a mistake in a file, an option or a setting. There's no sheet. |
| 3 | The sheet wasn't mailed: nobody is on shift, the relay didn't take it, or printing it failed. |
| 4 | The relay never confirmed the mail, so the operator may or may not have it. |

## Warnings

A slip that may or may not be a mistake gets a warning on standard error, also when there's no room.
The operator gets the same words in the same order, under the sheet's title, printed and mailed:

```text
Deck setup sheet for schedule.csv

Warning: deck.csv, line 2: "Bead" is fixed at A1, but the schedule doesn't use it
Warning: schedule.csv, line 3: "Tris-HCl" isn't in the reagent list

Position  Reagent   Trough       Fill (nL)  Fill (mL)  Capacity (mL)  Overage (nL)
```

A warning changes no position, fill or exit code. You get one for each of these:

- A fixed reagent that the schedule doesn't use, and a scheduled one that isn't in the reagent list.
- A schedule, deck, troughs file or reagent list that doesn't end with a line break. It's read as it
  stands, but may be cut short, as with a last `96` cut to `9`. A file that's cut just after a line
  break can't be noticed, so its lost rows can give a short fill with no warning.
- If the deck has no `reagent` column, each heading that contains `reagent` in any case, such as
  `Reagents`. The same goes for the schedule's `position`, as with `deck position`. The column is
  still ignored. Other headings, such as `slot`, get no warning.

## Fixing a reagent's position

If the robot's method draws a reagent from a set position, say so in the deck's `reagent` column,
the schedule's `position` column, or both. One cell is enough, and a blank one says nothing. The
schedule's `b1` is the deck's `B1`. The other reagents are placed among the positions that are left.
A column with any other heading is ignored and fixes nothing, though some get a warning.

- A fixed reagent is never moved. If its own trough can't hold its fill, it won't fit.
- If the deck fixes a reagent that the schedule doesn't use, its trough is left empty, with a
  warning.
- These are mistakes, in one file or across the two: a reagent at two positions, two reagents at one
  position, a position that the deck doesn't have, and two spellings of one reagent. A mistake is
  reported before any lack of room.

## Listing what each reagent needs

`--reagents` takes the lab's standing list, such as example/reagents.csv. All four headings are
required, and a blank cell in the last three says nothing.

- `overage_nl`, even 0, replaces `--overage-nl` for that reagent. The sheet gains a last column with
  each reagent's overage.
- `troughs` has the only types that it may go in, as in `Low profile;Deep`.
- `stock_nl` is how much you have. The fill, dead volume included, may equal it but not exceed it.
- A listed reagent that the schedule doesn't use is passed over. A scheduled one that isn't listed
  gets `--overage-nl` and no limits, and a warning names it.
- These are mistakes: a reagent that's listed twice, two spellings of one reagent here or across the
  files, a trough type that's unknown or empty, and a volume that isn't a whole number from 0 up.

Of the layouts that work, the sheet has the one that wastes the least dead volume. A hundred
reagents with limits, on a hundred positions, take about 0.01 s. A thousand on a thousand can take
10 s.

## Rounding the fills

`--pour-step-nl N` rounds each whole fill up to the next multiple of N nanolitres, where N is a
whole number from 1 up. With `--pour-step-nl 500000`, the example's fills become 43, 6 and 5 mL.

- Only `Fill (nL)` and `Fill (mL)` change. The layout and the messages come from the exact volumes.
- A fill stays exact if its next multiple is more than the trough's capacity or the reagent's stock.
  So with that step, 2.192 mL in a trough of 2.4 mL is still shown as 2.192000.

## What's proved

The proofs start from the rows and options as they were read, and end where the sheet is handed over
to be printed or mailed. They don't show that a run can't crash. Two things that they rely on are
only tested: reading the files with no row or fixed position missed, and deciding which spellings
are one name and which characters are invisible, letters or digits.

The fixed positions:

- A reagent is fixed only where a row says so.
- The check of those rows finds each of the four mistakes under "Fixing a reagent's position", and
  refuses nothing else. It finds a second spelling in the reagent list too.
- If a row says where a reagent goes, the sheet's table has that reagent nowhere else, and no other
  reagent there.

The plan, for every schedule, deck, overage, reagent list and pour step:

- Before rounding, each fill is exactly the sum at the top of this page, with the reagent's own
  overage if the list gives one.
- Rounding takes a fill to the next multiple of the step if the capacity and the stock allow, and
  otherwise leaves it exact. It adds less than one step, lowers no fill, and moves no reagent.
- Rounded or not, no aspiration reaches into the dead volume, and no fill is more than its trough's
  capacity.
- No reagent is in a type of trough that it may not go in, and no fill, rounded or not, is more than
  its stock. That holds of the sheet's table too.
- Every reagent in the schedule is at exactly one position, and no position holds two.
- A schedule is refused for lack of room or stock only if no layout keeps the capacities, the fixed
  positions, the types and the stocks.
- A fixed reagent is refused only if it can't go in its own trough. Any other is refused only if no
  layout has room for it beside the accepted reagents that draw as much or more.
- Spellings that count as one name are never read as two reagents or two positions. Some that look
  alike still count as two, such as `A1` and `A01`, or a Latin and a Cyrillic A.

The sheet:

- Its table has one row for each trough that's filled, and no other. The row gives the position, the
  reagent, the trough type, and the fill and capacity to the nanolitre. With `--reagents`, it gives
  the overage too. Lining the cells up is only tested.
- If the plan leaves positions unused, the sheet has a "Leave empty" line with just those. So every
  reagent has a row, at a position that isn't on that line.

The command:

- The plan is made from the files and the overage that the command line gives, and the sheet from
  that plan, rounded to the command line's step. No other sheet is printed or mailed, and none
  unless planning succeeded.
- The sheet is printed before it's mailed. The mail's plain part is that same text, and its HTML
  part is that text in a `<pre>` element.
- The sheet has a line for each warning that was given before it's printed. That the line has the
  same words as standard error, and is in the right place and order, is only tested.
- The mail has one recipient: the operator whom the roster file has on shift at the clock's time.
  If any shift covers that time, one is found. It's the one that began last, and of those, the first
  that's listed.
- No address that's read from the roster has an invisible character.
- A run tries the mail at most once.
- Once the options are accepted, exit code 0 means that the sheet was printed and, unless it's
  `--no-mail`, that the relay accepted the mail.

## What's checked at run time

Each file's rows are checked as they're read: names, volumes, channels, addresses and times. A row
that fails stops the run with exit code 2. It's proved that no reagent gets onto a sheet without
passing the check for a letter or a digit.

## What's only tested

- Turning the CSV files' text into aspirations, troughs, positions, fixed reagents, listings and
  shifts. That includes refusing a file in which a stray quote mark hides a row, and the reagent
  list's mistakes other than two spellings.
- That a mistake in the options, such as a pour step of 0, gives exit code 2. Also that the step is
  1 if none is given, and that `--no-mail` sends nothing.
- The sheet's title, headings and closing advice, and that it says nothing more. Generated runs'
  sheets are read back, and checked against a model that follows the run a channel at a time.
- The messages and exit codes 1 to 4. That includes a refusal's reasons, that it names every reagent
  that's left out, which warnings are given, and that they change nothing else.
- That the chosen troughs waste the least dead volume, how ties are settled, and just which reagents
  a refusal names, against a search of every layout.
- Mailing, against a simulated relay and a real one on the loopback address. That covers refusals,
  lost replies, time limits, STARTTLS, the login, and how the HTML is escaped. Port 465 was only
  tried by hand.

`stet prove --thorough` checks the proofs, and `stet test --thorough --scripts` runs the tests. The
real relay needs `python3` and `openssl`.
