# Notes

## Open questions about the spec

- **Is an aspiration's volume for one channel, or for the whole head?** It's taken to be for one
  channel, so 8 channels at 50,000 nL draw 400,000 nL before overage. The column is called
  `volume_per_channel_nl`, so that nobody has to guess.
- **Where does the overage come from?** The spec gives no figure. It's one number for the whole run,
  and the command requires it, since a default could leave a trough short.
- **Does the deck layout say where a reagent goes?** No. It says which trough stands at each
  position, and the command chooses. The robot's method has to take its positions from the sheet.
- **Who is on shift?** Whoever a roster file lists for the moment when the sheet has been printed
  and is about to be mailed. Where shifts overlap, it's the operator who started last, and among
  those, the one listed first.
- **Should a file that says where reagents go be refused?** A `position` in the schedule or a
  `reagent` in the deck is ignored without a warning. So a deck that has Beads at A1 can get a sheet
  with Ethanol there. The command could refuse those columns, or follow them.
- **Are `A1` and `A01` one position?** They count as two, as do names that differ in a look-alike
  letter or hyphen. A deck that lists one place both ways gets two reagents there. Ruling that out
  needs the robot's own list of positions.
- **Should a schedule that may be cut short be refused?** It's read as it stands, so a last `96`
  that's cut to `9` gives a short fill, and a header alone gets an empty sheet. Requiring a final
  line break would catch a cut within a row, but would refuse some good files too.

## Rules that must always hold

1. A trough never runs dry. Its fill covers every aspiration, the overage on every channel of each,
   and its dead volume.
2. I'm never told to pour more than a trough holds.
3. Every reagent in the schedule is at exactly one position, and no position holds two reagents.
4. A schedule is refused for lack of room only if there's no way to fit it on the deck, and then
   I'm told which reagent won't fit.
5. A refused schedule gets no sheet, printed or mailed.
6. The sheet goes to the operator on shift and nobody else, and I'm never told that it was mailed
   when it wasn't.

## Other rules

- A fill is the least that the run needs. It isn't rounded, and has no margin but the overage.
- The reagent that draws most is placed first, in the free trough with the least dead volume that
  holds it. Ties go by the order of the files. So changing a schedule can move its reagents.
- If there are too few troughs, the reagents that draw less are the ones named as not fitting.
- An aspiration of 0 nL still takes its overage, and its reagent still gets a trough.
- A schedule with no aspirations gets a sheet that leaves every trough empty.
- Columns may be in any order and any case. Other columns are ignored, and so are blank rows, and
  ordinary spaces and tabs around a cell.
- A file is refused if two of its columns have the same name, even ones that aren't used, or if a
  row that isn't blank has more or fewer cells than the header. Any number of headings may be empty.
- A cell in quotes may have line breaks. But its row is refused if two of its lines have enough
  commas to be rows themselves, since that's how a stray quote or a ditto mark hides a row.
- Reagent names that differ only in case, spacing, invisible characters or how an accent was typed
  are refused. Positions or trough types that differ only in those ways count as the same one.
- A name can't be blank or hold a control character, and an address can't hold an invisible one.
- These are refused too: a position or a trough type that's listed twice, a dead volume above the
  capacity, and a shift that doesn't end after it starts.
- A shift includes the moment of its start, but not that of its end.
- The sheet is printed before it's mailed, so it's there even if the mail fails.
- If SMTP_LOGIN is set, a relay gets the mail only after that login, and the login only over TLS. An
  empty SMTP_LOGIN counts as not set.
- If an option is given twice, the last one counts.
- Each run tries the mail once, and running again sends another copy.
- The relay gets 30 seconds for each command, and 10 minutes to confirm the whole mail.
