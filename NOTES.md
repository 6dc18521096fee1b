# Notes

## Open questions about the spec

- **Is a mark that Unicode calls a modifier letter a letter?** I took it not to be, since `ʺ` and
  `々` can be ditto marks, and would halve a fill as `"` did. So a reagent with only those is
  refused. Any numeral counts as a digit, even `Ⅳ` or `①`.

## Rules that must always hold

1. A trough never runs dry. Its fill covers every aspiration, the reagent's own overage on every
   channel of each, and its dead volume.
2. I'm never told to pour more than a trough holds.
3. Every reagent in the schedule is at exactly one position, and no position holds two reagents.
4. A schedule is refused for lack of room or stock only if no layout keeps the capacities, the fixed
   positions, the trough types and the stocks. Then I'm told every reagent that won't fit, with
   reasons that are true.
5. A refused schedule gets no sheet, printed or mailed.
6. The sheet goes to the operator on shift and nobody else, and I'm never told that it was mailed
   when it wasn't.
7. If either file says where a reagent goes, no sheet has that reagent anywhere else, or another
   reagent there.
8. No sheet puts a reagent in a type of trough that it may not go in, or asks for more of it than I
   have.
9. `--pour-step-nl` never lowers a fill, and adds less than one step to it.
10. `--pour-step-nl` never moves a reagent to another position.
11. A fill whose next multiple of the step is above the capacity or the stock stays exact, with no
    warning.
12. No sheet has a reagent whose name has neither a letter nor a digit.
13. Every warning that I get for a sheet is on that sheet, printed and mailed, and no warning
    changes a position, a fill or the exit code.
14. No file is refused for having blank headings.

## Other rules

- An aspiration's volume is for one channel, so 8 channels at 50,000 nL draw 400,000 nL before
  overage.
- `--overage-nl` is required, since a default could leave a trough short. It's for every reagent
  that has no overage of its own in the reagent list.
- Without `--pour-step-nl`, a fill is the least that the run needs, with no margin but the overage.
- A pour step above 9,223,372,036,854,775,807 nL is a mistake, like any other volume that large.
- Reagents are taken in order of their draw, overage included: largest first, and then first used.
- Of the layouts that work, the sheet has the one with the least total dead volume. For ties, each
  reagent in order gets the least dead volume, and then the earliest deck row, that such a layout
  still allows. So changing a schedule can move the reagents that aren't fixed.
- A fixed position goes to no other reagent, even if its own doesn't fit there.
- Warnings about whole files come first: the schedule, the troughs, the deck and then the list. Next
  are the fixed reagents that aren't used, and then those that aren't listed, each named once.
- A file that may be cut short gets its warning as it's read, so also before a mistake that the cut
  may have caused. A lone carriage return isn't a line break.
- A file's warnings about headings come once it has been read without a mistake, in the header's
  order. Invisible characters in a heading don't hide `reagent` or `position`.
- In a warning, any control character but a tab is escaped, on the sheet as on standard error.
- Only the first mistake is reported. If it's between two rows, the message gives both lines.
- A refusal names each reagent that can't be placed along with the earlier ones that weren't named.
  Those whose totals are too large to count come first.
- A refusal gives a fixed reagent's position. If the stock rules out a trough that would otherwise
  do, it gives the stock, and the least fill that such a trough would need.
- That least fill counts a trough that another reagent needs, though not one that's fixed for
  another. So that much stock may still not be enough for a sheet.
- A mistake in the reagent list counts even if its reagent isn't used.
- A trough type whose name has a semicolon can't be named in the reagent list.
- An aspiration of 0 nL still takes its overage, and its reagent still gets a trough.
- A schedule with no aspirations gets a sheet that leaves every trough empty.
- Columns may be in any order and any case. Other columns are ignored, and so are blank rows, and
  ordinary spaces and tabs around a cell.
- The deck's `reagent` and the schedule's `position` are also found if the heading has other spacing
  or invisible characters.
- In every file, a heading or a cell is blank if it has only spaces and invisible characters.
- A file is refused if two of its columns have the same name, even ones that aren't used, or if a
  row that isn't blank has more or fewer cells than the header. Any number of headings may be blank.
- A cell in quotes may have line breaks. But its row is refused if two of its lines have enough
  commas to be rows themselves, since that's how a stray quote or a ditto mark hides a row.
- Reagent names that differ only in case, spacing, invisible characters or how an accent was typed
  are refused. Positions or trough types that differ only in those ways count as the same one.
- `A1` and `A01` are two positions, and names that differ in a look-alike letter or hyphen are two
  names.
- A name can't be blank or hold a control character, and an address can't hold an invisible one.
- An invisible letter doesn't count as a reagent's letter. Other names need no letter or digit.
- These are refused too: a position or a trough type that's listed twice, a dead volume above the
  capacity, and a shift that doesn't end after it starts.
- The mail goes to whoever is on shift once the sheet has been printed. Where shifts overlap, it's
  the operator who started last, and among those, the one listed first.
- A shift includes the moment of its start, but not that of its end.
- The sheet is printed before it's mailed, so it's there even if the mail fails.
- If SMTP_LOGIN is set, a relay gets the mail only after that login, and the login only over TLS. An
  empty SMTP_LOGIN counts as not set.
- If an option is given twice, the last one counts.
- Each run tries the mail once, and running again sends another copy.
- The relay gets 30 seconds for each command, and 10 minutes to confirm the whole mail.
