# Notes

## Open questions about the spec

- **Should every refusal name every reagent that won't fit?** It does, but for one case. If nothing
  is fixed and a total passes 9,223,372,036,854,775,807 nL, only the first such reagent is named,
  because the answers for files that fix nothing were to stay as they were.

## Rules that must always hold

1. A trough never runs dry. Its fill covers every aspiration, the overage on every channel of each,
   and its dead volume.
2. I'm never told to pour more than a trough holds.
3. Every reagent in the schedule is at exactly one position, and no position holds two reagents.
4. A schedule is refused for lack of room only if no layout that keeps the fixed positions can hold
   it, and then I'm told which reagents won't fit, with reasons that are true.
5. A refused schedule gets no sheet, printed or mailed.
6. The sheet goes to the operator on shift and nobody else, and I'm never told that it was mailed
   when it wasn't.
7. If either file says where a reagent goes, no sheet has that reagent anywhere else, or another
   reagent there.

## Other rules

- An aspiration's volume is for one channel, so 8 channels at 50,000 nL draw 400,000 nL before
  overage.
- The overage is one number for the whole run. It's required, since a default could leave a trough
  short.
- A fill is the least that the run needs. It isn't rounded, and has no margin but the overage.
- Of the reagents that aren't fixed, the one that draws most is placed first, in the free trough
  with the least dead volume that holds it. Ties go by the order of the files. So changing a
  schedule can move those reagents.
- A fixed position goes to no other reagent, even if its own doesn't fit there.
- The warning about a fixed reagent that isn't used is also given when there's no room, since the
  slip may be the cause. It isn't in the sheet or the mail.
- Only the first mistake is reported. If it's between two rows, the message gives both lines.
- If there are too few troughs, the reagents that draw less are the ones named as not fitting.
- An aspiration of 0 nL still takes its overage, and its reagent still gets a trough.
- A schedule with no aspirations gets a sheet that leaves every trough empty.
- Columns may be in any order and any case. Other columns are ignored, and so are blank rows, and
  ordinary spaces and tabs around a cell.
- The deck's `reagent` and the schedule's `position` are also found if the heading has other spacing
  or invisible characters. A cell in them is blank if it has only spaces and invisible characters.
- A file is refused if two of its columns have the same name, even ones that aren't used, or if a
  row that isn't blank has more or fewer cells than the header. Any number of headings may be empty.
- A cell in quotes may have line breaks. But its row is refused if two of its lines have enough
  commas to be rows themselves, since that's how a stray quote or a ditto mark hides a row.
- Reagent names that differ only in case, spacing, invisible characters or how an accent was typed
  are refused. Positions or trough types that differ only in those ways count as the same one.
- `A1` and `A01` are two positions, and names that differ in a look-alike letter or hyphen are two
  names.
- A name can't be blank or hold a control character, and an address can't hold an invisible one.
- These are refused too: a position or a trough type that's listed twice, a dead volume above the
  capacity, and a shift that doesn't end after it starts.
- The mail goes to whoever is on shift once the sheet has been printed. Where shifts overlap, it's
  the operator who started last, and among those, the one listed first.
- A shift includes the moment of its start, but not that of its end.
- The sheet is printed before it's mailed, so it's there even if the mail fails.
- If SMTP_LOGIN is set, a relay gets the mail only after that login, and the login only over TLS. An
  empty SMTP_LOGIN counts as not set.
- If an option is given twice, the last one counts.
- Each run tries the mail once, and running again sends another copy.
- The relay gets 30 seconds for each command, and 10 minutes to confirm the whole mail.
