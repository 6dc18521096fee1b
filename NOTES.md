# Notes

## Rules that must always hold

1. A trough never runs dry. Its fill covers every aspiration, the reagent's own overage on every
   channel of each, and its dead volume.
2. I'm never told to pour more than a trough holds.
3. Every reagent in the schedule is at exactly one position, and no position holds two reagents.
4. A schedule is refused for lack of room or stock only if no layout keeps the capacities, the fixed
   positions, the trough types and the stocks. Then I'm told every reagent that won't fit, with
   reasons that are true.
5. A refused schedule gets no sheet, printed or mailed.
6. The sheet goes to the operator on shift and nobody else, and I'm never told that it was mailed
   when it wasn't.
7. If either file says where a reagent goes, no sheet has that reagent anywhere else, or another
   reagent there.
8. No sheet puts a reagent in a type of trough that it may not go in, or asks for more of it than I
   have.
9. `--pour-step-nl` never lowers a fill or moves a reagent, and adds less than one step. A fill
   whose next multiple is above the capacity or the stock stays exact, with no warning.
10. No sheet has a reagent whose name has neither a letter nor a digit. A modifier letter, such as
    `ʺ` or `々`, isn't a letter, and nor is an invisible one. Any numeral is a digit, even `Ⅳ` or `①`.
11. Every warning that I get for a sheet is on that sheet, printed and mailed, and no warning
    changes a position, a fill or the exit code.
12. No file is refused for having blank headings, however many. In every file, a heading or a cell
    is blank if it has only spaces and invisible characters.

## Other rules

Options and volumes:

- `--overage-nl` is required, since a default could leave a trough short.
- If an option is given twice, the last one counts.
- A volume or a pour step above 9,223,372,036,854,775,807 nL is a mistake.
- An aspiration of 0 nL still takes its overage, and its reagent still gets a trough.
- A schedule with no aspirations gets a sheet that leaves every trough empty.

Reading the files:

- Columns may be in any order and any case, and ordinary spaces and tabs around a cell are ignored.
  The deck's `reagent` and the schedule's `position` are also found if the heading has other spacing
  or invisible characters.
- A blank row is ignored. But if it has a line break in quotes, it has to come after the header and
  have as many cells.
- A file is refused if two of its columns have the same name, even ones that aren't used, or if a
  row that isn't blank has more or fewer cells than the header.
- A cell in quotes may have line breaks. But its row is refused if two of its lines have enough
  commas to be rows themselves, since that's how a stray quote or a ditto mark hides a row.
- Names are two spellings of one name if they differ only in case, spacing, invisible characters or
  how an accent was typed. Two spellings of a reagent are refused, but those of a position or a
  trough type count as the same one.
- A name can't be blank or hold a control character, and an address can't hold an invisible one.
- A trough type whose name has a semicolon can't be named in the reagent list.
- These are refused too: a position or a trough type that's listed twice, a dead volume above the
  capacity, and a shift that doesn't end after it starts.
- A mistake in the reagent list counts even if its reagent isn't used.
- Only one mistake is reported. It's the first that's found, which may not be the earliest in its
  file.
- A mistake between two rows gives both lines, except that two spellings within the schedule, and a
  position or a trough type that's listed twice, give only the later line.

Layouts and refusals:

- Reagents are taken in order of their draw, overage included: largest first, and then first used.
  If layouts tie for the least dead volume, each reagent in that order gets the least dead volume,
  and then the earliest deck row, that one of them still allows. So changing a schedule can move the
  reagents that aren't fixed.
- A fixed position goes to no other reagent, even if its own doesn't fit there.
- A refusal names each reagent that can't be placed along with the earlier ones that weren't named.
  Those whose totals are too large to count come first.
- A refusal gives a fixed reagent's position. If the stock rules out a trough that would otherwise
  do, it gives the stock, and the least fill that such a trough would need. That counts a trough
  that another reagent needs, though not one that's fixed for another, so that much stock may still
  not be enough for a sheet.

Warnings:

- Each file's warnings come as it's read: the schedule, the troughs, the deck and then the list.
  Next are the fixed reagents that aren't used, and then those that aren't listed, each named once.
- A file that may be cut short gets its warning before any mistake in it, since the cut may be the
  cause. A lone carriage return isn't a line break.
- A file's warnings about headings come once it has been read without a mistake, in the header's
  order. Invisible characters in a heading don't hide `reagent` or `position`.
- In a warning, any control character but a tab is escaped, on the sheet as on standard error.

Mail:

- The mail goes to whoever is on shift once the sheet has been printed. Where shifts overlap, it's
  the operator who started last, and among those, the one listed first.
- A shift includes the moment of its start, but not that of its end.
- If SMTP_LOGIN is set, a relay gets the mail only after that login, and the login only over TLS. An
  empty SMTP_LOGIN counts as not set.
- Running the command again sends another copy.
- The relay gets 30 seconds for each command, and 10 minutes to confirm the whole mail. One that
  offers PIPELINING gets 30 seconds for MAIL, RCPT and DATA together.
